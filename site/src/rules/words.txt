A ABLE ABOARD ABOUT ABOVE ABROAD ACCEPT ACCEPTED ACCEPTING ACCEPTS ACE ACES ACHE ACHED ACHES ACHING
ACORN ACORNS ACRE ACRES ACROSS ACT ACTED ACTING ACTOR ACTORS ACTS ADD ADDED ADDER ADDERS ADDING ADDS
ADMIRE ADMIRED ADMIRES ADMIRING ADORE ADORED ADORES ADORING ADRIFT ADVISE ADVISED ADVISES ADVISING
AFAR AFFORD AFFORDED AFFORDING AFFORDS AFRAID AFTER AGAIN AGAINST AGE AGENT AGENTS AGES AGILE AGLOW
AGO AGREE AGREED AGREEING AGREES AH AHEAD AID AIDED AIDING AIDS AIM AIMED AIMING AIMS AIR AIRY AISLE
AISLES AJAR AKIN ALARM ALARMED ALARMING ALARMS ALAS ALBUM ALBUMS ALERT ALIBI ALIBIS ALIGHT ALIKE
ALIVE ALL ALLEY ALLEYS ALLIES ALLOW ALLOWED ALLOWING ALLOWS ALLY ALMOND ALMONDS ALMOST ALOFT ALONE
ALONG ALOUD ALREADY ALSO ALTAR ALTARS ALTER ALTERED ALTERING ALTERS ALWAYS AM AMAZE AMAZED AMAZES
AMAZING AMBER AMBLE AMBLED AMBLES AMBLING AMEND AMENDED AMENDING AMENDS AMID AMOEBA AMOEBAS AMONG
AMPLE AMUSE AMUSED AMUSES AMUSING AN AND ANEW ANGEL ANGELS ANGER ANGERED ANGERING ANGERS ANGLE
ANGLES ANGRY ANIMAL ANIMALS ANKLE ANKLES ANNOY ANNOYED ANNOYING ANNOYS ANOTHER ANSWER ANSWERED
ANSWERING ANSWERS ANT ANTHEM ANTHEMS ANTS ANVIL ANVILS ANY ANYONE ANYWAY ANYWHERE APART APE APES
APPEAR APPEARED APPEARING APPEARS APPLE APPLES APPLIED APPLIES APPLY APPLYING APRON APRONS ARCH
ARCHES ARE AREA AREAS ARENA ARENAS ARGUE ARGUED ARGUES ARGUING ARID ARISE ARM ARMIES ARMS ARMY AROMA
AROMAS AROSE AROUND ARRANGE ARRANGED ARRANGES ARRANGING ARRIVE ARRIVED ARRIVES ARRIVING ARROW ARROWS
ART ARTIST ARTISTS ARTS AS ASH ASHES ASIDE ASK ASKED ASKING ASKS ASLEEP ASSIST ASSISTED ASSISTING
ASSISTS AT ATE ATOM ATOMS ATTACH ATTACHED ATTACHES ATTACHING ATTEND ATTENDED ATTENDING ATTENDS ATTIC
ATTICS AUNT AUNTS AUTHOR AUTHORS AUTUMN AUTUMNS AVENUE AVENUES AVOID AVOIDED AVOIDING AVOIDS AW
AWAIT AWAITED AWAITING AWAITS AWAKE AWARD AWARDED AWARDING AWARDS AWARE AWAY AWE AWESOME AWFUL
AWHILE AWOKE AX AXE AXES AXLE AXLES BAA BABBLE BABBLED BABBLES BABBLING BABIES BABY BACK BAD BADE
BADGE BADGER BADGERS BADGES BADLY BAG BAGEL BAGELS BAGS BAKE BAKED BAKER BAKERS BAKES BAKING BALANCE
BALANCED BALANCES BALANCING BALD BALL BALLAD BALLADS BALLOT BALLOTS BALLS BALM BALMY BAMBOO BANANA
BANANAS BAND BANDS BANG BANGED BANGING BANGS BANJO BANJOS BANK BANKS BANNER BANNERS BAR BARBER
BARBERS BARD BARDS BARE BARELY BARGE BARGES BARK BARKED BARKING BARKS BARLEY BARN BARNS BARON BARONS
BARREL BARRELS BARREN BARROW BARROWS BARS BASE BASIC BASIL BASIN BASINS BASKET BASKETS BASS BAT BATH
BATHE BATHED BATHES BATHING BATHS BATS BATTLE BATTLED BATTLES BATTLING BAY BAYS BE BEACH BEACHES
BEACON BEACONS BEAD BEADS BEAK BEAKS BEAM BEAMED BEAMING BEAMS BEAN BEANS BEAR BEARD BEARDS BEARS
BEAST BEASTS BEAT BEATEN BEAUTY BEAVER BEAVERS BECAME BECAUSE BECOME BECOMES BED BEDROOM BEDROOMS
BEDS BEE BEEF BEEN BEER BEERS BEES BEET BEETLE BEETLES BEETS BEFORE BEG BEGAN BEGGAR BEGGARS BEGGED
BEGIN BEGINS BEGUN BEHAVE BEHAVED BEHAVES BEHAVING BEHIND BEHOLD BEIGE BEING BELIEVE BELIEVED
BELIEVES BELIEVING BELL BELLIES BELLOW BELLOWED BELLOWING BELLOWS BELLS BELLY BELONG BELONGED
BELONGING BELONGS BELOW BELT BELTS BEMUSED BENCH BENCHES BEND BENDS BENEATH BENT BERET BERETS
BERRIES BERRY BESIDE BEST BET BETTER BETWEEN BEWARE BEYOND BIB BIBS BICYCLE BICYCLES BID BIG BIGGER
BILL BILLS BIN BIND BINS BIRCH BIRCHES BIRD BIRDS BISCUIT BISCUITS BIT BITE BITES BITS BITTER BLACK
BLADE BLADES BLAME BLAMED BLAMES BLAMING BLAND BLANK BLANKET BLANKETS BLAZE BLAZED BLAZES BLAZING
BLEAK BLEAT BLEATED BLEATING BLEATS BLED BLEED BLEND BLENDED BLENDING BLENDS BLESS BLESSED BLESSES
BLESSING BLEW BLIND BLINK BLINKED BLINKING BLINKS BLISS BLOCK BLOCKED BLOCKING BLOCKS BLOND BLOOD
BLOOM BLOOMED BLOOMING BLOOMS BLOSSOM BLOSSOMS BLOW BLOWN BLOWS BLUE BLUNT BLUR BLUSH BLUSHED
BLUSHES BLUSHING BOAR BOARD BOARDED BOARDING BOARDS BOARS BOAST BOASTED BOASTING BOASTS BOAT BOATS
BOB BOBBED BOBBING BOBS BODIES BODY BOG BOGS BOIL BOILED BOILING BOILS BOLD BOLDER BOLT BOLTED
BOLTING BOLTS BOMB BOMBER BOMBERS BOMBS BONE BONES BONNET BONNETS BOO BOOK BOOKS BOOM BOOMED
BOOMERANG BOOMERANGS BOOMING BOOMS BOOT BOOTS BORDER BORDERS BORE BORED BORES BORING BORN BORROW
BORROWED BORROWING BORROWS BOTH BOTHER BOTHERED BOTHERING BOTHERS BOTTLE BOTTLES BOTTOM BOTTOMS
BOUGH BOUGHS BOUGHT BOUNCE BOUNCED BOUNCES BOUNCING BOUND BOW BOWED BOWER BOWERS BOWING BOWL BOWLS
BOWS BOX BOXES BOY BOYS BRA BRAG BRAGGED BRAGGING BRAGS BRAIN BRAINS BRAKE BRAKED BRAKES BRAKING
BRAMBLE BRAMBLES BRANCH BRANCHES BRAND BRANDED BRANDING BRANDS BRASS BRAVE BRAVER BRAWN BRAWNY BREAD
BREADS BREAK BREAKS BREATHE BREATHED BREATHES BREATHING BRED BREED BREEZE BREEZES BREW BREWED BREWER
BREWERIES BREWERS BREWERY BREWING BREWS BRIBE BRIBED BRIBES BRIBING BRICK BRICKS BRIDE BRIDES BRIDGE
BRIDGES BRIEF BRIGHT BRIM BRIMS BRINE BRING BRINGS BRISK BRITTLE BRO BROAD BROADER BROKE BROKEN
BRONZE BROOK BROOKS BROOM BROOMS BROTHER BROTHERS BROUGHT BROW BROWN BROWNER BROWS BROWSE BROWSED
BROWSES BROWSING BRUSH BRUSHED BRUSHES BRUSHING BUBBLE BUBBLES BUCKET BUCKETS BUD BUDS BUG BUGLE
BUGLES BUGS BUILD BUILDS BUILT BULB BULBS BULKY BULL BULLS BUMBLEBEE BUMBLEBEES BUMP BUMPED BUMPING
BUMPS BUN BUNNIES BUNNY BUNS BURGER BURGERS BURIED BURIES BURLY BURN BURNED BURNING BURNS BURNT
BURROW BURROWS BURST BURY BURYING BUS BUSES BUSH BUSHES BUSILY BUSY BUT BUTTER BUTTERFLY BUTTON
BUTTONS BUY BUYS BUZZ BUZZED BUZZES BUZZING BY CAB CABBAGE CABBAGES CABIN CABINS CABLE CABLES CABS
CACTI CAFE CAFES CAGE CAGES CAKE CAKES CALL CALLED CALLING CALLS CALM CALMED CALMING CALMS CAME
CAMEL CAMELS CAMEO CAMEOS CAMERA CAMERAS CAMP CAMPED CAMPING CAMPS CAN CANAL CANALS CANDLE CANDLES
CANE CANES CANNOT CANOE CANOES CANYON CANYONS CAP CAPE CAPES CAPS CAPTAIN CAPTAINS CAR CARD CARDS
CARE CARED CARES CARING CARPET CARPETS CARRIED CARRIES CARROT CARROTS CARRY CARRYING CARS CART CARTS
CARVE CARVED CARVES CARVING CASE CASES CAST CASTLE CASTLES CAT CATCH CATS CAUSE CAUSED CAUSES
CAUSING CAVE CAVES CEASE CEASED CEASES CEASING CEDAR CELL CELLAR CELLARS CELLO CELLOS CELLS CHAIN
CHAINS CHAIR CHAIRS CHALK CHALKED CHALKING CHALKS CHAMBER CHAMBERS CHANGE CHANGED CHANGES CHANGING
CHANT CHANTED CHANTING CHANTS CHAPEL CHAPELS CHARGE CHARGED CHARGES CHARGING CHARM CHARMED CHARMING
CHARMS CHASE CHASED CHASES CHASING CHAT CHATS CHATTED CHATTING CHEAP CHEAT CHEATED CHEATING CHEATS
CHECK CHECKED CHECKING CHECKS CHEEK CHEEKS CHEER CHEERED CHEERING CHEERS CHEESE CHEESES CHEF CHEFS
CHERRIES CHERRY CHEST CHESTS CHEW CHEWED CHEWING CHEWS CHICK CHICKS CHIEF CHILD CHILI CHILL CHILLED
CHILLING CHILLS CHILLY CHIME CHIMED CHIMES CHIMING CHIMNEY CHIMNEYS CHIN CHINS CHIP CHIPS CHIRP
CHIRPED CHIRPING CHIRPS CHOICE CHOIR CHOIRS CHOOSE CHOP CHOPPED CHOPPING CHOPS CHOSE CIDER CIRCLE
CIRCLES CITE CITED CITES CITIES CITING CITRIC CITRUS CITY CIVIC CIVIL CIVILITY CLAIM CLAIMED
CLAIMING CLAIMS CLAM CLAMS CLAP CLAPPED CLAPPING CLAPS CLASP CLASPED CLASPING CLASPS CLASSIC CLAW
CLAWS CLAY CLEAN CLEANED CLEANING CLEANS CLEAR CLEARED CLEARING CLEARS CLEVER CLICK CLICKED CLICKING
CLICKS CLIFF CLIFFS CLIMB CLIMBED CLIMBING CLIMBS CLING CLINIC CLINICS CLIP CLIPPED CLIPPING CLIPS
CLOAK CLOAKS CLOCK CLOCKS CLOSE CLOSED CLOSES CLOSING CLOTH CLOTHS CLOUD CLOUDS CLOUDY CLOVER
CLOVERS CLOWN CLOWNS CLUB CLUBS CLUE CLUES CLUNG COAL COALS COARSE COAST COASTS COAT COATS COB COBS
COBWEB COBWEBS COCOA COD CODS COFFEE COFFEES COFFER COIL COILED COILING COILS COIN COINS COLD COLDER
COLLAR COLLARS COLLECT COLLECTED COLLECTING COLLECTS COLOR COLORED COLORING COLORS COLT COLTS COMB
COMBED COMBING COMBS COME COMEDIES COMEDY COMES COMET COMETS COMIC COMING COMMA COMMAND COMMANDED
COMMANDING COMMANDS COMMAS COMMENT COMMENTED COMMENTING COMMENTS COMMON CONE CONES COOK COOKED
COOKING COOKS COOL COOLED COOLING COOLS COPIED COPIES COPPER COPY COPYING CORAL CORALS CORD CORDS
CORE CORES CORK CORKS CORN CORNER CORNERS COST COSTLY COT COTS COTTAGE COTTAGES COTTON COUGH COUGHED
COUGHING COUGHS COULD COUNT COUNTED COUNTING COUNTRIES COUNTRY COUNTS COUSIN COUSINS COVE COVER
COVERED COVERING COVERS COVES COW COWS COY COZY CRAB CRABS CRACK CRACKED CRACKING CRACKS CRADLE
CRADLES CRAFT CRAFTY CRAM CRAMMED CRAMMING CRAMS CRANE CRANES CRASH CRASHED CRASHES CRASHING CRATE
CRATES CRAWL CRAWLED CRAWLING CRAWLS CRAYON CRAYONS CRAZY CREAM CREAMED CREAMING CREAMS CREATE
CREATED CREATES CREATING CREEK CREEKS CREEP CREPT CREW CREWS CRIB CRIBS CRICKET CRICKETS CRIED CRIES
CRIMSON CRISP CRITIC CRITICS CROOKED CROP CROPPED CROPPING CROPS CROSS CROSSED CROSSES CROSSING CROW
CROWD CROWDED CROWDING CROWDS CROWN CROWNED CROWNING CROWNS CROWS CRUEL CRUMB CRUMBLE CRUMBLED
CRUMBLES CRUMBLING CRUMBS CRUSH CRUSHED CRUSHES CRUSHING CRUST CRUSTY CRY CRYING CRYPTIC CUB CUBE
CUBES CUBS CUCUMBER CUCUMBERS CUE CUFF CUFFS CULL CULLED CULLING CULLS CULT CULTS CUP CUPS CUR CURE
CURED CURES CURING CURL CURLED CURLING CURLS CURLY CURT CURTAIN CURTAINS CURTLY CURVE CURVES CUSHION
CUSHIONS CUT CUTE CUTS CUTTING CYCLE CYCLED CYCLES CYCLIC CYCLING CYCLIST CYCLISTS DAB DABBED
DABBING DABS DAILY DAINTY DAIRIES DAIRY DAISIES DAISY DAM DAMAGE DAMAGED DAMAGES DAMAGING DAME DAMES
DAMP DAMS DANCE DANCED DANCES DANCING DANGER DANGLE DANGLED DANGLES DANGLING DARE DARED DARES DARING
DARK DARKEN DARKER DART DARTED DARTING DARTS DASH DASHED DASHES DASHING DATE DATES DAUB DAUBED
DAUBING DAUBS DAWN DAWNED DAWNING DAWNS DAY DAYS DAZZLE DAZZLED DAZZLES DAZZLING DEAD DEAF DEAL
DEALT DEAR DEARER DEBATE DEBATED DEBATES DEBATING DEBT DECIDE DECIDED DECIDES DECIDING DECK DECKS
DEED DEEDS DEEM DEEMED DEEMING DEEMS DEEP DEEPER DEER DEFEND DEFENDED DEFENDING DEFENDS DEFT DEFTLY
DEGREE DEGREES DELAY DELAYED DELAYING DELAYS DELIGHT DELIGHTED DELIGHTING DELIGHTS DEMAND DEMANDED
DEMANDING DEMANDS DEMON DEMONS DEN DENIED DENIES DENS DENSE DENY DENYING DEPEND DEPENDED DEPENDING
DEPENDS DEPTH DERIVE DERIVED DERIVES DERIVING DESERT DESERTS DESERVE DESERVED DESERVES DESERVING
DESIRE DESIRED DESIRES DESIRING DESK DESKS DEW DEWS DIAL DIALED DIALING DIALS DIARIES DIARY DICE DID
DIE DIED DIFFICULT DIG DIGIT DIGITS DIGS DIM DIMLY DIMMED DIMMER DIMPLE DIMPLES DINE DINED DINES
DINING DINNER DINNERS DIP DIPPED DIPPING DIPS DIRE DIRT DIRTY DISH DISHES DITCH DITCHES DITTIES
DITTY DIVE DIVED DIVES DIVIDE DIVIDED DIVIDES DIVIDING DIVING DIZZY DO DOCK DOCKED DOCKING DOCKS
DODGE DODGED DODGES DODGING DOES DOG DOGS DOING DOLL DOLLAR DOLLARS DOLLS DOME DOMES DONE DONKEY
DONKEYS DOOM DOOR DOORS DOT DOTS DOUBT DOUBTED DOUBTING DOUBTS DOUGH DOVE DOVES DOWN DOWNWARD DOZE
DOZED DOZEN DOZENS DOZES DOZING DRAB DRAG DRAGGED DRAGGING DRAGON DRAGONS DRAGS DRAIN DRAINED
DRAINING DRAINS DRAMA DRAMAS DRANK DRAPE DRAPED DRAPES DRAPING DRAW DRAWER DRAWERS DRAWING DRAWN
DRAWS DREAD DREAM DREAMED DREAMER DREAMERS DREAMING DREAMS DREARY DREDGE DREDGED DREDGES DREDGING
DRENCH DRENCHED DRENCHES DRENCHING DRESS DRESSED DRESSES DRESSING DREW DRIED DRIES DRIFT DRIFTED
DRIFTING DRIFTS DRILL DRILLED DRILLING DRILLS DRINK DRINKS DRIP DRIPPED DRIPPING DRIPS DRIVE DRIVEN
DRIVES DRONE DRONED DRONES DRONING DROP DROPPED DROPPING DROPS DROVE DROWN DROWNED DROWNING DROWNS
DROWSY DRUM DRUMMED DRUMMER DRUMMERS DRUMMING DRUMS DRY DRYING DUB DUCK DUCKS DUE DUET DUETS DUG
DULL DULY DUMB DUNE DUNES DUO DURING DUSK DUSKY DUST DUSTED DUSTING DUSTS DUSTY DUTIES DUTY DWARF
DWELL DWELLED DWELLING DWELLS DYE EACH EAGER EAGLE EAGLES EAR EARL EARLS EARLY EARN EARNED EARNEST
EARNING EARNS EARS EARTH EASE EASED EASEL EASELS EASES EASILY EASING EAST EASY EAT EATEN EATS EBB
EBBED EBBING EBBS EBONY ECHO EDGE EDGES EDIT EDITED EDITING EDITS EEL EELS EERIE EFFECT EFFECTS
EFFORT EFFORTS EGG EGGS EH EIGHT EIGHTY EITHER EKE ELBOW ELBOWS ELDER ELDERS ELECT ELECTED ELECTING
ELECTS ELF ELFIN ELICIT ELICITED ELICITING ELICITS ELITE ELK ELLIPTIC ELM ELMS ELSE ELSEWHERE ELVES
EMBARK EMBARKED EMBARKING EMBARKS EMBED EMBEDDED EMBEDDING EMBEDS EMBER EMBERS EMBLEM EMBLEMS
EMBODIED EMBODIES EMBODY EMBODYING EMBRACE EMBRACED EMBRACES EMBRACING EMERALD EMERALDS EMERGE
EMERGED EMERGES EMERGING EMIT EMITS EMITTED EMITTING EMPEROR EMPERORS EMPIRE EMPIRES EMPLOY EMPLOYED
EMPLOYING EMPLOYS EMPTIED EMPTIES EMPTY EMPTYING EMU EMUS ENABLE ENABLED ENABLES ENABLING ENAMEL END
ENDED ENDING ENDOW ENDOWED ENDOWING ENDOWS ENDS ENDURE ENDURED ENDURES ENDURING ENEMIES ENEMY ENERGY
ENGAGE ENGAGED ENGAGES ENGAGING ENGINE ENGINES ENGRAVE ENGRAVED ENGRAVES ENGRAVING ENJOY ENJOYED
ENJOYING ENJOYS ENOUGH ENTER ENTERED ENTERING ENTERS ENTIRE ENTITIES ENTITY ENVIED ENVIES ENVY
ENVYING EQUAL EQUALED EQUALING EQUALS ERA ERAS ERASE ERASED ERASES ERASING ERE ERODE ERODED ERODES
ERODING ERROR ERRORS ESCAPE ESCAPED ESCAPES ESCAPING ESSAY ESSAYS ESTEEM ESTEEMED ESTEEMING ESTEEMS
ETCH ETCHED ETCHES ETCHING EVADE EVADED EVADES EVADING EVE EVEN EVENING EVENT EVENTS EVER EVERGREEN
EVERMORE EVERY EVERYWHERE EVIL EWE EWER EWES EXACT EXAM EXAMS EXCEL EXCELLED EXCELLING EXCELS EXCITE
EXCITED EXCITES EXCITING EXIST EXISTED EXISTING EXISTS EXIT EXITED EXITING EXITS EXPECT EXPECTED
EXPECTING EXPECTS EXPLAIN EXPLAINED EXPLAINING EXPLAINS EXTRA EYE EYEBROW EYEBROWS EYELID EYELIDS
EYES FABLE FABLES FACE FACES FACILITIES FACILITY FACT FACTS FACULTIES FACULTY FAD FADE FADED FADES
FADING FAIL FAILED FAILING FAILS FAINT FAINTED FAINTING FAINTS FAIR FAIRIES FAIRS FAIRY FAITH FALCON
FALCONS FALL FALLEN FALLS FALSE FAME FAMILIES FAMILY FAN FANCIED FANCIES FANCY FANCYING FANS FAR
FARE FARM FARMED FARMER FARMERS FARMING FARMS FAST FASTEN FASTENED FASTENING FASTENS FASTER FAT FATE
FATHER FATHERS FAULT FAULTS FEAR FEARED FEARING FEARS FEAST FEASTS FEATHER FEATHERS FED FEE FEEBLE
FEED FEEDS FEEL FEELS FEES FEET FELL FELLOW FELLOWS FELT FEMALE FENCE FENCES FERN FERNS FERRIES
FERRY FETCH FETCHED FETCHES FETCHING FEVER FEVERS FEW FEWER FEZ FICTION FIDDLE FIDDLES FIDELITY
FIELD FIELDS FIERCE FIERY FIFTEEN FIFTH FIFTHS FIFTY FIG FIGHT FIGHTS FIGS FIGURE FIGURES FILE FILED
FILES FILING FILL FILLED FILLET FILLETS FILLIES FILLING FILLS FILLY FILM FILMS FILTER FILTERED
FILTERING FILTERS FILTH FILTHY FIN FINAL FINCH FINCHES FIND FINDS FINE FINER FINGER FINGERS FINISH
FINISHED FINISHES FINISHING FINITE FINS FIR FIRE FIRES FIRM FIRS FIRST FISH FISHED FISHES FISHING
FIST FISTS FIT FITFUL FITFULLY FITLY FITS FITTED FITTING FIVE FIX FIXED FIXES FIXING FIZZ FIZZED
FIZZES FIZZING FIZZY FLAG FLAGS FLAME FLAMES FLAP FLAPPED FLAPPING FLAPS FLASH FLASHED FLASHES
FLASHING FLASK FLASKS FLAT FLATLY FLEA FLEAS FLED FLEE FLEET FLEETS FLEW FLICK FLICKED FLICKING
FLICKS FLIES FLIGHT FLIGHTS FLIMSY FLING FLINT FLINTS FLINTY FLIP FLIPPED FLIPPING FLIPS FLIRT
FLIRTED FLIRTING FLIRTS FLIT FLITS FLITTED FLITTING FLOAT FLOATED FLOATING FLOATS FLOCK FLOCKS FLOOD
FLOODED FLOODING FLOODS FLOOR FLOORS FLOUR FLOW FLOWED FLOWER FLOWERS FLOWING FLOWN FLOWS FLUFF
FLUFFED FLUFFING FLUFFS FLUFFY FLUID FLUNG FLUTE FLUTES FLY FLYING FOAL FOALS FOAM FOAMED FOAMING
FOAMS FOCUS FOCUSED FOCUSES FOCUSING FOE FOES FOG FOGGY FOIL FOILED FOILING FOILS FOLD FOLDED
FOLDING FOLDS FOLK FOLLIES FOLLOW FOLLOWED FOLLOWING FOLLOWS FOLLY FOND FONT FONTS FOOD FOOL FOOLS
FOOT FOR FORBID FORCE FORCED FORCES FORCING FOREHEAD FOREHEADS FOREST FORESTS FOREVER FORGE FORGED
FORGES FORGET FORGING FORGIVE FORGOT FORK FORKS FORM FORMED FORMER FORMING FORMS FORT FORTH FORTS
FORTY FORWARD FOSSIL FOSSILS FOUGHT FOUL FOUND FOUNTAIN FOUNTAINS FOUR FOX FOXES FRAIL FRAME FRAMED
FRAMES FRAMING FRANK FRECKLE FRECKLES FREE FREED FREEDOM FREELY FREER FREEZE FRESH FRET FRETS
FRETTED FRETTING FRIED FRIEND FRIENDS FRIES FRILL FRILLS FRILLY FRISKY FROG FROGS FROM FRONT FROST
FROSTED FROSTING FROSTS FROSTY FROWN FROWNED FROWNING FROWNS FROZE FROZEN FRUIT FRUITS FRUITY FRY
FRYING FUEL FUELED FUELING FUELS FULFILL FULFILLED FULFILLING FULFILLS FULL FULLY FUMBLE FUMBLED
FUMBLES FUMBLING FUN FUNNY FUR FURRY FURS FURY FUSS FUSSED FUSSES FUSSING FUSSY FUTILE FUTILITIES
FUTILITY FUTURE FUZZY GAB GABLE GABLES GAD GAG GAIN GAINED GAINING GAINS GALE GALES GALLERIES
GALLERY GALLOP GALLOPED GALLOPING GALLOPS GAMBLE GAMBLED GAMBLES GAMBLING GAME GAMES GANDER GANDERS
GAP GAPS GARAGE GARAGES GARDEN GARDENS GARMENT GARMENTS GAS GASP GASPED GASPING GASPS GATE GATES
GATHER GATHERED GATHERING GATHERS GAVE GAY GAZE GAZED GAZES GAZING GEAR GEESE GEL GEM GEMS GENE
GENES GENTLE GENTLY GERM GERMS GET GETS GHOST GHOSTS GIANT GIANTS GIDDY GIFT GIFTS GIG GIGGLE
GIGGLED GIGGLES GIGGLING GILDED GILL GILLS GILT GIN GINGER GIRL GIRLS GIVE GIVEN GIVES GLACIER
GLACIERS GLAD GLADE GLADES GLADLY GLANCE GLANCED GLANCES GLANCING GLARE GLARED GLARES GLARING GLASS
GLASSES GLEAM GLEAMED GLEAMING GLEAMS GLEE GLEN GLENS GLIB GLIDE GLIDED GLIDES GLIDING GLIMMER
GLIMMERED GLIMMERING GLIMMERS GLINT GLINTED GLINTING GLINTS GLITTER GLITTERED GLITTERING GLITTERS
GLOBE GLOBES GLOOM GLOOMY GLORY GLOSSY GLOVE GLOVES GLOW GLOWED GLOWING GLOWS GLUE GLUED GLUES
GLUING GLUM GNAW GNAWED GNAWING GNAWS GNOME GNOMES GO GOAL GOALS GOAT GOATS GOB GOBLET GOBLETS GOD
GOES GOING GOLD GOLDEN GOLF GONE GOOD GOOSE GORGE GORGES GOT GOWN GOWNS GRAB GRABBED GRABBING GRABS
GRACE GRACED GRACES GRACING GRADE GRADES GRAIN GRAINS GRAMMAR GRAMMARS GRAND GRANDER GRANDMA GRANT
GRANTED GRANTING GRANTS GRAPE GRAPES GRASS GRAVE GRAVEL GRAVES GRAVY GRAY GRAZE GRAZED GRAZES
GRAZING GREAT GREED GREEDY GREEN GREENER GREET GREETED GREETING GREETS GREW GRIEF GRILL GRILLED
GRILLING GRILLS GRIM GRIME GRIMMER GRIN GRIND GRINNED GRINNING GRINS GRIP GRIPPED GRIPPING GRIPS
GRIT GRITTY GROAN GROANED GROANING GROANS GROOM GROOMED GROOMING GROOMS GROUND GROUP GROVE GROVES
GROW GROWER GROWL GROWLED GROWLING GROWLS GROWN GROWS GROWTH GRUB GRUBS GRUFF GRUMBLE GRUMBLED
GRUMBLES GRUMBLING GUARD GUARDED GUARDING GUARDS GUESS GUESSED GUESSES GUESSING GUEST GUESTS GUIDE
GUIDED GUIDES GUIDING GUILT GUILTY GUITAR GUITARS GULF GULFS GULL GULLIES GULLS GULLY GULP GULPED
GULPING GULPS GUM GUMS GUN GUNS GUST GUSTS GUSTY GUT GUTS GYM GYMS HA HAD HAG HAIL HAILED HAILING
HAILS HAIR HAIRS HAIRY HALF HALL HALLS HALT HALTED HALTING HALTS HAM HAMLET HAMLETS HAMMER HAMMERED
HAMMERING HAMMERS HAMPER HAMPERS HAMS HAND HANDED HANDING HANDLE HANDLED HANDLES HANDLING HANDS
HANDY HANG HANGS HAPPEN HAPPENED HAPPENING HAPPENS HAPPY HARBOR HARBORS HARD HARDER HARDLY HARDWARE
HARDY HARE HARES HARM HARMED HARMING HARMS HARP HARPS HARSH HAS HASTE HASTY HAT HATCH HATCHED
HATCHES HATCHING HATE HATED HATES HATING HATS HAUL HAULED HAULING HAULS HAUNT HAUNTED HAUNTING
HAUNTS HAVE HAVEN HAVENS HAWK HAWKS HAY HAZE HAZEL HAZELS HAZY HE HEAD HEADS HEAL HEALED HEALING
HEALS HEALTH HEAP HEAPED HEAPING HEAPS HEAR HEARD HEARS HEART HEARTH HEARTHS HEARTS HEAT HEATED
HEATING HEATS HEAVE HEAVEN HEAVY HEDGE HEDGES HEED HEEDED HEEDING HEEDS HEEL HEELS HEFTY HELD HELLO
HELM HELMET HELMETS HELMS HELP HELPED HELPING HELPS HEM HEMMED HEMMING HEMS HEN HENCE HENS HER HERB
HERBS HERD HERDS HERE HEREBY HERMIT HERMITS HERO HEROES HERON HERONS HERS HEW HEWED HEWN HEY HI HID
HIDDEN HIDE HIDES HIGH HIKE HIKED HIKES HIKING HILL HILLS HILLY HILT HILTS HIM HINGE HINGES HINT
HINTED HINTING HINTS HIP HIPS HIRE HIRED HIRES HIRING HIS HISS HISSED HISSES HISSING HIT HITCH
HITCHED HITCHES HITCHING HITS HIVE HIVES HOARD HOARDED HOARDING HOARDS HOBBIES HOBBY HOE HOG HOGS
HOIST HOISTED HOISTING HOISTS HOLD HOLDS HOLE HOLES HOLLIES HOLLOW HOLLY HOLY HOME HOMEMADE
HOMEOWNER HOMEOWNERS HOMES HOMEWARD HONEST HONEY HONOR HONORED HONORING HONORS HOOD HOODS HOOF HOOK
HOOKS HOOT HOOTED HOOTING HOOTS HOP HOPE HOPED HOPES HOPING HOPPED HOPPING HOPS HORN HORNS HORSE
HORSES HOST HOSTS HOT HOTEL HOTELS HOTLY HOUND HOUNDS HOUR HOURS HOUSE HOUSES HOVER HOVERED HOVERING
HOVERS HOW HOWEVER HOWL HOWLED HOWLING HOWLS HUB HUBS HUE HUES HUG HUGE HUGGED HUGGING HUGS HULL
HULLS HUM HUMAN HUMANS HUMBLE HUMBUG HUMDRUM HUMID HUMMED HUMMING HUMOR HUMS HUNG HUNGER HUNGRY HUNT
HUNTED HUNTING HUNTS HURRIED HURRIES HURRY HURRYING HURT HUSH HUSHED HUSHES HUSHING HUSKY HUT HUTS
HYMN HYMNS I ICE ICED ICICLE ICICLES ICILY ICING ICKY ICON ICONS ICY IDEA IDEAL IDEAS IDIOM IDIOMS
IDLE IDLY IDOL IDOLS IDYLL IDYLLIC IDYLLS IF IFFY IGLOO IGLOOS IGNITE IGNITED IGNITES IGNITING
IGNORE IGNORED IGNORES IGNORING ILK ILL ILLICIT ILLICITLY ILLS ILLUSION IMAGE IMAGES IMAGINE
IMAGINED IMAGINES IMAGINING IMITATE IMITATED IMITATES IMITATING IMMENSE IMP IMPLICIT IMPLIED IMPLIES
IMPLY IMPLYING IMPS IN INCH INCHES INCITE INCITED INCITES INCITING INDEED INDIGO INFANT INFANTS
INFINITY INFLICT INFLICTED INFLICTING INFLICTS INITIAL INITIALLY INK INKED INKING INKS INKY INLET
INLETS INN INNER INNS INPUT INSECT INSECTS INSIDE INSIST INSISTED INSISTING INSISTS INSTIL INSTILL
INSTILLED INSTILLING INSTILLS INTEND INTENDED INTENDING INTENDS INTO INVENT INVENTED INVENTING
INVENTS INVITE INVITED INVITES INVITING INWARD ION IRATE IRE IRIS IRISES IRK IRON IRONED IRONING
IRONS IRONY IS ISLAND ISLANDS ISLE ISLES IT ITALIC ITALICS ITCH ITCHED ITCHES ITCHING ITCHY ITEM
ITEMS ITS ITSELF IVIES IVORY IVY JAB JABBED JABBING JABS JACKET JACKETS JADE JAM JAMS JAR JARS
JAUNTY JAW JAWS JAY JAYS JAZZ JAZZY JEEP JEEPS JELLIES JELLY JERSEY JERSEYS JEST JESTED JESTING
JESTS JET JETS JETTIES JETTY JEWEL JEWELS JIB JIFFY JIG JIGS JILT JILTED JILTING JILTS JINGLE
JINGLED JINGLES JINGLING JITTERS JITTERY JOB JOBS JOG JOGGED JOGGING JOGS JOIN JOINED JOINING JOINS
JOINT JOINTS JOKE JOKES JOLLITY JOLLY JOLT JOLTED JOLTING JOLTS JOT JOTS JOTTED JOTTING JOURNEY
JOURNEYS JOVIAL JOY JOYFUL JOYFULLY JOYS JUDGE JUDGED JUDGES JUDGING JUG JUGGLE JUGGLED JUGGLES
JUGGLING JUGS JUICE JUICES JUICY JULY JUMBO JUMP JUMPED JUMPING JUMPS JUMPY JUNE JUNGLE JUNGLES
JUNIOR JUNK JURIES JURY JUST JUSTIFIED JUSTIFIES JUSTIFY JUSTIFYING JUSTLY JUT JUTE JUTS KEEL KEELS
KEEN KEENER KEEP KEEPER KEEPS KEG KEGS KEPT KERNEL KERNELS KETTLE KETTLES KEY KEYS KICK KICKED
KICKING KICKS KID KIDS KILL KILLED KILLING KILLS KILN KILNS KILT KILTS KIN KIND KINDER KINDLE
KINDLED KINDLES KINDLING KINDLY KING KINGS KISS KISSED KISSES KISSING KIT KITCHEN KITCHENS KITE
KITES KITS KITTEN KITTENS KITTIES KITTY KIWI KIWIS KNEAD KNEADED KNEADING KNEADS KNEE KNEEL KNEES
KNELT KNEW KNIFE KNIGHT KNIGHTS KNIT KNITS KNITTED KNITTING KNIVES KNOB KNOBS KNOCK KNOCKED KNOCKING
KNOCKS KNOT KNOTS KNOW KNOWN KNOWS LAB LABEL LABELED LABELING LABELS LABS LACE LACES LACK LACKED
LACKING LACKS LAD LADDER LADDERS LADEN LADIES LADLE LADLES LADS LADY LAG LAGOON LAGOONS LAID LAIN
LAIR LAIRS LAKE LAKES LAMB LAMBS LAME LAMP LAMPS LAND LANDED LANDING LANDS LANE LANES LANKY LANTERN
LANTERNS LAP LAPS LARGE LARGER LARK LARKS LASH LASHES LAST LASTED LASTING LASTS LATCH LATCHES LATE
LATELY LATER LAUGH LAUGHED LAUGHING LAUGHS LAUNCH LAUNCHED LAUNCHES LAUNCHING LAVA LAVISH LAW LAWN
LAWNS LAWS LAWYER LAWYERS LAX LAY LAYER LAYERS LAZILY LAZY LEAD LEADER LEADS LEAF LEAFY LEAGUE
LEAGUES LEAN LEANED LEANING LEANS LEAP LEAPED LEAPING LEAPS LEARN LEARNED LEARNING LEARNS LEAST
LEATHER LEAVE LEAVES LED LEDGE LEDGES LEE LEEK LEEKS LEEWARD LEFT LEG LEGEND LEGENDS LEGS LEMON
LEMONS LEMUR LEMURS LEND LENS LENSES LENT LESS LESSON LESSONS LEST LET LETS LETTER LETTERS LEVEL
LEVELS LEVER LEVERS LIBERTY LIBRARIES LIBRARY LICIT LICK LICKED LICKING LICKS LID LIDS LIE LIED LIES
LIFE LIFT LIFTED LIFTING LIFTS LIGHT LIGHTED LIGHTER LIGHTING LIGHTLY LIGHTS LIKE LIKED LIKELY LIKES
LIKING LILAC LILACS LILIES LILT LILTED LILTING LILTS LILY LIMB LIMBS LIME LIMES LIMIT LIMITED
LIMITING LIMITS LIMP LIMPED LIMPING LIMPS LINE LINEN LINENS LINES LINGER LINGERED LINGERING LINGERS
LINK LINKED LINKING LINKS LINT LION LIONS LIP LIPS LISP LIST LISTED LISTEN LISTENED LISTENING
LISTENS LISTING LISTLESS LISTS LIT LITHE LITTER LITTERS LITTLE LIVE LIVED LIVELY LIVES LIVID LIVING
LIZARD LIZARDS LLAMA LLAMAS LO LOAD LOADED LOADING LOADS LOAF LOAN LOANED LOANING LOANS LOB LOBBIES
LOBBY LOBSTER LOBSTERS LOCAL LOCK LOCKED LOCKING LOCKS LODGE LODGER LODGERS LODGES LOFT LOFTS LOFTY
LOG LOGIC LOGS LONE LONELY LONG LONGED LONGER LONGING LONGS LOOK LOOKED LOOKING LOOKS LOOM LOOMS
LOOP LOOPS LOOSE LORD LORDS LOSE LOSES LOSS LOST LOT LOTS LOUD LOUDER LOUDLY LOVE LOVED LOVELY LOVES
LOVING LOW LOWER LOWERED LOWERING LOWERS LOWLY LOYAL LUCID LUCK LUCKILY LUCKY LUG LUKEWARM LULL
LULLED LULLING LULLS LUMBER LUMBERED LUMBERING LUMBERS LUMP LUMPY LUNAR LUNCH LUNG LURE LURED LURES
LURING LURK LURKED LURKING LURKS LUSH LUSTY LUTE LUTES LYING LYRE LYRIC LYRICS MA MACHINE MACHINES
MAD MADAM MADAMS MADDER MADE MADLY MAGENTA MAGIC MAGMA MAGNET MAGNETS MAID MAIDS MAIL MAILED MAILING
MAILS MAIN MAJOR MAKE MAKER MAKES MAKING MALE MALLET MALLETS MAMA MAMBO MAMMA MAMMAL MAMMALS MAMMOTH
MAMMOTHS MAN MANAGE MANAGED MANAGES MANAGING MANE MANES MANGO MANNER MANNERS MANOR MANORS MANTLE
MANTLES MANY MAP MAPLE MAPLES MAPS MAR MARBLE MARBLES MARCH MARCHED MARCHES MARCHING MARE MARES
MARGIN MARGINS MARK MARKED MARKET MARKETS MARKING MARKS MARMALADE MAROON MARRIED MARRIES MARROW
MARROWS MARRY MARRYING MARSH MARSHES MARVEL MARVELED MARVELING MARVELS MASH MASHED MASHES MASHING
MASK MASKS MAST MASTER MASTERS MASTS MAT MATCH MATCHED MATCHES MATCHING MATE MATES MATS MATTER
MATTERED MATTERING MATTERS MAUVE MAW MAXIMUM MAY MAYBE MAYHEM MAZE MAZES ME MEADOW MEADOWS MEAGER
MEAL MEALS MEAN MEANDER MEANDERED MEANDERING MEANDERS MEANER MEANING MEANINGS MEANS MEANT MEANWHILE
MEASURE MEASURED MEASURES MEASURING MEAT MEDAL MEDALS MEDIUM MEEK MEEKER MEET MEETS MELLOW MELODIES
MELODY MELON MELONS MELT MELTED MELTING MELTS MEMBER MEMBERS MEMBRANE MEMBRANES MEMO MEMOIR MEMORIES
MEMORY MEMOS MEN MEND MENDED MENDING MENDS MENU MENUS MEOW MEOWED MEOWING MEOWS MERCY MERE MERELY
MERGE MERGED MERGER MERGES MERGING MERIT MERITED MERITING MERITS MERMAID MERMAIDS MERRY MESA MESAS
MESH MESS MESSAGE MESSAGES MESSY MET METAL METALS METER METERS METHOD METHODS MEW MEWED MEWING MEWS
MICE MID MIDDLE MIGHT MIGHTY MILD MILDEW MILDLY MILE MILES MILK MILKY MILL MILLS MIME MIMES MIMIC
MIMICKED MIMICKING MIMICS
MIND MINDS MINE MINED MINES MINGLE MINGLED MINGLES MINGLING MINIMUM MINING
MINNOW MINNOWS MINOR MINT MINTS MINTY MINUTE MINUTES MIRROR MIRRORS MIRTH MISFIT MISS MISSED MISSES
MISSING MIST MISTS MISTY MITT MITTEN MITTENS MITTS MIX MIXED MIXES MIXING MOAN MOANED MOANING MOANS
MOB MOBS MOCK MOCKED MOCKING MOCKS MOD MODEL MODELS MODEM MODEMS MOIST MOLE MOLES MOM MOMENT MOMENTS
MOMENTUM MONEY MONK MONKEY MONKEYS MONKS MONTH MONTHS MOO MOOD MOODS MOODY MOON MOONBEAM MOONBEAMS
MOONS MOOR MOORS MOP MOPPED MOPPING MOPS MORE MOREOVER MORNING MORNINGS MORROW MOSS MOSSES MOSSY
MOST MOSTLY MOTH MOTHER MOTHERS MOTHS MOTOR MOTORS MOUND MOUNDS MOUNT MOUNTAIN MOUNTAINS MOUNTED
MOUNTING MOUNTS MOURN MOURNED MOURNING MOURNS MOUSE MOUTH MOUTHS MOVE MOVED MOVES MOVING MOW MOWED
MOWER MOWERS MOWING MOWN MOWS MUCH MUD MUDDY MUFFIN MUFFINS MUG MUGS MULE MULES MULTIPLY MUM MUMBLE
MUMBLED MUMBLES MUMBLING MUMMIES MUMMY MUNCH MUNCHED MUNCHES MUNCHING MURAL MURALS MURKY MURMUR
MURMURED MURMURING MURMURS MUSCLE MUSCLES MUSE MUSED MUSES MUSEUM MUSEUMS MUSHROOM MUSHROOMS MUSIC
MUSING MUST MUSTY MUTE MUTTER MUTTERED MUTTERING MUTTERS MY MYSTIC MYSTIFY MYTH MYTHS NAB NABBED
NABBING NABS NAG NAIL NAILS NAIVE NAME NAMED NAMES NAMING NAP NAPKIN NAPKINS NAPPED NAPPING NAPS
NARROW NARROWED NARROWING NARROWS NASTY NATION NATIONS NAVY NAY NEAR NEARED NEARING NEARS NEAT
NEATLY NECK NECKS NEED NEEDED NEEDING NEEDLE NEEDLES NEEDS NEEDY NEITHER NEON NEPHEW NEPHEWS NERVE
NERVES NEST NESTS NET NETS NEVER NEVERMORE NEW NEWBORN NEWCOMER NEWCOMERS NEWER NEWEST NEWLY NEWS
NEWT NEWTS NEXT NIB NIBBLE NIBBLED NIBBLES NIBBLING NICE NICELY NIECE NIECES NIFTY NIGHT NIGHTS NIL
NIMBLE NINE NINETY NINTH NIP NIPPY NIT NO NOBLE NOBODY NOD NODDED NODDING NODS NOISE NOISES NOISY
NONE NOODLE NOODLES NOOK NOOKS NOON NOR NORMAL NORTH NOSE NOSES NOT NOTCH NOTCHES NOTE NOTES NOTHING
NOTICE NOTICED NOTICES NOTICING NOTIFIED NOTIFIES NOTIFY NOTIFYING NOUN NOUNS NOVEL NOVELS NOVEMBER
NOW NOWHERE NUB NUDGE NUDGED NUDGES NUDGING NULLIFY NUMB NUMBER NUMBERED NUMBERING NUMBERS NURSE
NURSES NUT NUTMEG NUTS NUTTY OAF OAK OAKEN OAKS OAR OARS OASIS OAT OATH OATHS OATS OBEY OBEYED
OBEYING OBEYS OBJECT OBJECTED OBJECTING OBJECTS OBSERVE OBSERVED OBSERVES OBSERVING OCEAN OCEANS ODD
ODDLY ODE ODES OF OFF OFFER OFFERED OFFERING OFFERS OFFICE OFFICES OFT OFTEN OH OHM OIL OILS OILY
OLD OLDER OLIVE OLIVES OMEGA OMEN OMENS OMIT OMITS OMITTED OMITTING ON ONCE ONE ONES ONION ONIONS
ONLY ONTO ONWARD ONYX OOZE OOZED OOZES OOZING OPAL OPALS OPAQUE OPEN OPENED OPENING OPENS OPERA
OPERAS OPT OR ORANGE ORANGES ORB ORBIT ORBITED ORBITING ORBITS ORBS ORCHARD ORCHARDS ORDER ORDERED
ORDERING ORDERS ORE ORGAN ORGANS OTHER OTTER OTTERS OUGHT OUNCE OUNCES OUR OURS OUT OUTER OUTFIT
OUTLET OUTLINE OUTWIT OVAL OVEN OVENS OVER OVERDRAWN OVERWHELM OW OWE OWED OWES OWING OWL OWLS OWN
OWNED OWNER OWNERS OWNING OWNS OX OXEN OYSTER OYSTERS PA PACE PACED PACES PACING PACK PACKED PACKING
PACKS PAD PADDLE PADDLES PADS PAGE PAGES PAID PAIL PAILS PAIN PAINT PAINTED PAINTING PAINTS PAIR
PAIRS PAL PALACE PALACES PALE PALER PALM PALMS PALS PAN PANDA PANDAS PANEL PANELS PANS PANSIES PANSY
PAPER PAPERS PARADE PARADES PARCEL PARCELS PARDON PARDONED PARDONING PARDONS PARENT PARENTS PARK
PARKED PARKING PARKS PARROT PARROTS PART PARTIES PARTS PARTY PASS PASSED PASSES PASSING PAST PASTE
PASTED PASTES PASTING PASTY PAT PATCH PATCHES PATH PATHS PATS PATTED PATTING PAUSE PAUSED PAUSES
PAUSING PAW PAWN PAWNS PAWS PAY PAYS PEA PEACE PEACH PEACHES PEAK PEAKS PEAR PEARL PEARLS PEARS PEAS
PEBBLE PEBBLES PECK PECKED PECKING PECKS PEDAL PEDALS PEEL PEELED PEELING PEELS PEEP PEEPED PEEPING
PEEPS PEER PEERED PEERING PEERS PEG PEGS PEN PENCIL PENCILS PENNIES PENNY PENS PEOPLE PEP PEPPER
PEPPERS PER PERCH PERCHED PERCHES PERCHING PERHAPS PERSON PERSONS PERT PET PETAL PETALS PETITE PETS
PETTY PEW PEWS PEWTER PHOTO PHOTOS PIANO PIANOS PICK PICKED PICKING PICKS PICKY PICNIC PICNICS
PICTURE PICTURES PIE PIECE PIECES PIER PIERS PIES PIETY PIG PIGEON PIGEONS PIGS PILE PILED PILES
PILING PILL PILLAR PILLARS PILLOW PILLOWS PILLS PILOT PILOTS PIN PINCH PINCHED PINCHES PINCHING PINE
PINES PINK PINNED PINNING PINS PINT PINTS PIP PIPE PIPES PIRATE PIRATES PIT PITCH PITCHED PITCHES
PITCHING PITHY PITIED PITIES PITIFUL PITIFULLY PITS PITY PITYING PIXEL PIXELS PIXIE PIXIES PLACE
PLACED PLACES PLACING PLAIN PLAINS PLAN PLANE PLANES PLANET PLANETS PLANK PLANKS PLANNED PLANNING
PLANS PLANT PLANTED PLANTING PLANTS PLATE PLATES PLAY PLAYED PLAYER PLAYERS PLAYING PLAYS PLEAD
PLEADED PLEADING PLEADS PLEASE PLEASED PLEASES PLEASING PLENTY PLOT PLOTS PLOTTED PLOTTING PLOW
PLOWED PLOWING PLOWS PLUCK PLUCKED PLUCKING PLUCKS PLUG PLUGGED PLUGGING PLUGS PLUM PLUME PLUMES
PLUMP PLUMS PLUS PLUSH PLY POCKET POCKETS POD PODS POEM POEMS POET POETRY POETS POINT POINTED
POINTING POINTS POKE POKED POKES POKING POLE POLES POLICIES POLICY POLISH POLISHED POLISHES
POLISHING POLITE POLITELY POLITIC POLITICS POND PONDER PONDERED PONDERING PONDERS PONDS PONIES PONY
POOL POOLS POOR POP POPPED POPPIES POPPING POPPY POPS PORCH PORCHES PORK PORT PORTLY PORTRAIT
PORTRAITS PORTS POSE POSED POSES POSH POSING POST POSTED POSTING POSTS POT POTATO POTS POUCH POUCHES
POUR POURED POURING POURS POWDER POWDERS POWER POWERS PRAISE PRAISED PRAISES PRAISING PRAWN PRAWNS
PRAY PRAYED PRAYING PRAYS PREEN PREENED PREENING PREENS PREFER PREFERRED PREFERRING PREFERS PREPARE
PREPARED PREPARES PREPARING PRESS PRESSED PRESSES PRESSING PRETTY PRICE PRIDE PRIM PRIME PRINCE
PRINCES PRINT PRINTED PRINTING PRINTS PRISM PRISMS PRIZE PRIZES PRO PROBE PROBED PROBES PROBING
PROBLEM PROBLEMS PROFILE PROFIT PROGRAM PROGRAMS PROOF PROPER PROUD PROVE PROVED PROVES PROVING
PROWL PROWLED PROWLING PROWLS PRUNE PRUNED PRUNES PRUNING PRY PUB PUBLIC PUBS PUDDLE PUDDLES PUFF
PUFFED PUFFING PUFFS PUFFY PUG PULL PULLED PULLEY PULLEYS PULLING PULLS PULP PUMP PUMPED PUMPING
PUMPS PUN PUNCH PUNCHED PUNCHES PUNCHING PUNY PUP PUPIL PUPILS PUPPIES PUPPY PUPS PURE PURITY PURPLE
PURR PURRED PURRING PURRS PURSE PURSES PUSH PUSHED PUSHES PUSHING PUT PUTS PUTTY PUZZLE PUZZLES
QUACK QUACKED QUACKING QUACKS QUAIL QUAILS QUAINT QUAKE QUAKED QUAKES QUAKING QUALITIES QUALITY
QUARRIES QUARRY QUART QUARTER QUARTERS QUARTS QUEEN QUEENS QUEST QUESTS QUEUE QUEUES QUICK QUICKLY
QUIET QUIETLY QUILL QUILLS QUILT QUILTS QUINCE QUINCES QUIP QUIRK QUIRKS QUIT QUITE QUITS QUIVER
QUIVERED QUIVERING QUIVERS QUIZ QUOTE QUOTED QUOTES QUOTING RABBIT RABBITS RACE RACED RACES RACING
RADIO RADIOS RAFT RAFTS RAG RAGE RAGED RAGES RAGGED RAGING RAGS RAID RAIDED RAIDING RAIDS RAIL RAILS
RAIN RAINBOW RAINBOWS RAINED RAINING RAINS RAINY RAISE RAISED RAISES RAISING RAKE RAKED RAKES RAKING
RAM RAMBLE RAMBLED RAMBLES RAMBLING RAMP RAMPS RAMS RAN RANCH RANCHES RANDOM RANG RANGE RANGER
RANGERS RANGES RANK RANKED RANKING RANKS RAP RAPID RARE RARELY RARER RASH RAT RATE RATED RATES
RATHER RATING RATS RATTLE RATTLED RATTLES RATTLING RAVEN RAVENS RAW RAY RAYS RAZOR RAZORS REACH
REACHED REACHES REACHING READ READER READERS READIED READIES READS READY READYING REAL REALLY REALM
REALMS REAP REAPED REAPING REAPS REAR REARED REARING REARS REASON REASONS REBEL REBELS REBORN
REBOUND RECALL RECALLED RECALLING RECALLS RECIPE RECIPES RECITE RECITED RECITES RECITING RECORD
RECORDED RECORDING RECORDS RED REDDEN REDDER REDEEM REDEEMED REDEEMING REDEEMS REDRAW REDRAWN REDREW
REDWOOD REED REEDS REEF REEFS REEL REELED REELING REELS REFER REFERRED REFERRING REFERS REFILL
REFILLED REFILLING REFILLS REFLECT REFLECTED REFLECTING REFLECTS REFORM REFORMED REFORMING REFORMS
REFUSE REFUSED REFUSES REFUSING REGAL REGARD REGARDED REGARDING REGARDS REGION REGIONS REGRET
REGRETS REGRETTED REGRETTING REIGN REIGNED REIGNING REIGNS RELAX RELAXED RELAXES RELAXING RELIC
RELICS RELIED RELIES RELY RELYING REMADE REMAIN REMAINED REMAINING REMAINS REMAKE REMARK REMARKED
REMARKING REMARKS REMEDIES REMEDY REMEMBER REMEMBERED REMEMBERS REMIND REMINDED REMINDING REMINDS
REMOVE REMOVED REMOVES REMOVING RENAME RENAMED RENAMES RENAMING RENDER RENDERED RENDERING RENDERS
RENEW RENEWAL RENEWED RENEWING RENEWS RENOWN RENT RENTED RENTING RENTS REPAIR REPAIRED REPAIRING
REPAIRS REPEAT REPEATED REPEATING REPEATS REPLIED REPLIES REPLY REPLYING REPORT REPORTED REPORTING
REPORTS RESCUE RESCUED RESCUES RESCUING RESEMBLE RESEMBLED RESEMBLES RESEMBLING RESERVE RESERVED
RESERVES RESERVING RESIST RESISTED RESISTING RESISTS REST RESTED RESTING RESTS RETIRE RETIRED
RETIRES RETIRING RETURN RETURNED RETURNING RETURNS REV REVEAL REVEALED REVEALING REVEALS REVERE
REVERED REVERES REVERING REVIEW REVIEWED REVIEWING REVIEWS REWARD REWARDED REWARDING REWARDS REWIND
REWORD REWROTE RHUBARB RHYME RHYMES RHYTHM RHYTHMS RIB RIBBON RIBBONS RIBS RICE RICH RID RIDDLE
RIDDLES RIDE RIDER RIDERS RIDES RIDGE RIDGES RIFT RIFTS RIG RIGHT RIGID RILL RILLS RIM RIMS RING
RINGS RINSE RINSED RINSES RINSING RIP RIPE RIPPED RIPPING RIPPLE RIPPLES RIPS RISE RISEN RISES RISK
RISKED RISKING RISKS RIVER RIVERS ROAD ROADS ROAM ROAMED ROAMING ROAMS ROAR ROARED ROARING ROARS
ROAST ROASTED ROASTING ROASTS ROB ROBBED ROBBER ROBBERS ROBBING ROBE ROBES ROBIN ROBINS ROBOT ROBOTS
ROBS ROCK ROCKED ROCKING ROCKS ROCKY ROD RODE RODS ROE ROLE ROLES ROLL ROLLED ROLLING ROLLS ROOF
ROOFS ROOK ROOKS ROOM ROOMS ROOT ROOTS ROPE ROPES ROSE ROSES ROSY ROT ROUGH ROUND ROUTE ROUTES ROW
ROWDY ROWED ROWER ROWERS ROWING ROWS ROYAL RUB RUBBED RUBBER RUBBERS RUBBING RUBIES RUBS RUBY RUDDER
RUDDERS RUDDY RUDE RUE RUG RUGGED RUGS RUIN RUINED RUINING RUINS RULE RULED RULER RULERS RULES
RULING RUM RUMBLE RUMBLED RUMBLES RUMBLING RUN RUNE RUNES RUNG RUNNER RUNS RURAL RUSH RUSHED RUSHES
RUSHING RUST RUSTED RUSTING RUSTLE RUSTLED RUSTLES RUSTLING RUSTS RUSTY RUT RYE SACK SACKS SAD
SADDER SADDLE SADDLES SADLY SAFE SAFELY SAG SAGA SAGAS SAGE SAGES SAID SAIL SAILED SAILING SAILOR
SAILORS SAILS SAINT SAINTS SALAD SALADS SALE SALMON SALT SALTS SALTY SAME SAMPLE SAMPLED SAMPLES
SAMPLING SAND SANDAL SANDALS SANDY SANE SANG SANK SAP SAT SATCHEL SATCHELS SATIN SAUCE SAUCER
SAUCERS SAUCES SAVAGE SAVE SAVED SAVES SAVING SAW SAWN SAY SAYS SCALE SCALES SCAN SCANNED SCANNING
SCANS SCARE SCARED SCARES SCARF SCARING SCARLET SCATTER SCATTERED SCATTERING SCATTERS SCENE SCENES
SCENT SCHEME SCHEMES SCHOOL SCHOOLS SCOLD SCOLDED SCOLDING SCOLDS SCONE SCONES SCOOP SCOOPED
SCOOPING SCOOPS SCORE SCORED SCORES SCORING SCOUT SCOUTS SCRAPE SCRAPED SCRAPES SCRAPING SCREAM
SCREAMED SCREAMING SCREAMS SCREEN SCREENS SCROLL SCROLLS SCRUB SCRUBBED SCRUBBING SCRUBS SEA SEAL
SEALED SEALING SEALS SEAM SEAMS SEARCH SEARCHED SEARCHES SEARCHING SEAS SEASON SEASONS SEAT SEATS
SEAWEED SECOND SECRET SECRETS SEE SEED SEEDS SEEK SEEKS SEEM SEEMED SEEMING SEEMS SEEN SEER SEES
SEIZE SEIZED SEIZES SEIZING SELDOM SELF SELL SELLS SEND SENDS SENSE SENSED SENSES SENSING SENT SEPIA
SEPTEMBER SERENE SERMON SERMONS SERVANT SERVANTS SERVE SERVED SERVES SERVING SET SETS SETTLE SETTLED
SETTLES SETTLING SEVEN SEVERE SEW SEWED SEWER SEWERS SEWING SEWN SEWS SHABBY SHADE SHADED SHADES
SHADING SHADOW SHADOWS SHADY SHAFT SHAFTS SHAGGY SHAKE SHALL SHALLOW SHAME SHAPE SHAPED SHAPES
SHAPING SHARE SHARED SHARES SHARING SHARP SHAVE SHAVED SHAVES SHAVING SHAWL SHAWLS SHE SHED SHEDS
SHEEN SHEEP SHEER SHEET SHEETS SHELF SHELL SHELLS SHELTER SHELTERED SHELTERING SHELTERS SHIELD
SHIELDS SHIFT SHIFTED SHIFTING SHIFTS SHIMMER SHIMMERED SHIMMERING SHIMMERS SHINE SHINES SHINY SHIP
SHIPS SHIRT SHIRTS SHIVER SHIVERED SHIVERING SHIVERS SHOCK SHOCKED SHOCKING SHOCKS SHOE SHOES SHONE
SHOOK SHOOT SHOP SHOPPED SHOPPING SHOPS SHORE SHORES SHORT SHOT SHOULD SHOULDER SHOULDERS SHOUT
SHOUTED SHOUTING SHOUTS SHOW SHOWED SHOWER SHOWERED SHOWERING SHOWERS SHOWING SHOWN SHOWS SHRANK
SHREW SHREWD SHRILL SHRINK SHRUB SHRUBS SHRUG SHRUGGED SHRUGGING SHRUGS SHUT SHY SHYLY SICK SICKLY
SIDE SIDES SIFT SIFTED SIFTING SIFTS SIGH SIGHED SIGHING SIGHS SIGHT SIGHTS SIGN SIGNED SIGNING
SIGNS SILENT SILENTLY SILK SILKS SILKY SILL SILLS SILLY SILT SILTY SILVER SIMMER SIMMERED SIMMERING
SIMMERS SIMPLE SIMPLY SIN SINCE SING SINGER SINGLE SINGS SINK SINKS SIP SIPPED SIPPING SIPS SIR
SISTER SISTERS SIT SITE SITES SITS SITTER SITTERS SITTING SIX SIXTH SIXTY SIZE SIZES SKETCH SKETCHED
SKETCHES SKETCHING SKI SKID SKIDDED SKIDDING SKIDS SKIED SKIES SKIING SKILL SKILLS SKIM SKIMMED
SKIMMING SKIMS SKIN SKINNY SKINS SKIP SKIPPED SKIPPING SKIPS SKIRT SKIRTS SKIS SKULL SKULLS SKY
SLACK SLAM SLAMMED SLAMMING SLAMS SLANT SLATE SLATES SLED SLEDS SLEEK SLEEP SLEEPS SLEEPY SLEET
SLEEVE SLEEVES SLENDER SLEPT SLICE SLICED SLICES SLICING SLICK SLID SLIDE SLIDES SLIDING SLIGHT
SLIGHTLY SLIM SLIP SLIPPED SLIPPER SLIPPERS SLIPPING SLIPS SLIT SLITS SLOPE SLOPES SLOT SLOTS SLOW
SLOWED SLOWING SLOWLY SLOWS SLUG SLUGS SLUMBER SLUMBERED SLUMBERING SLUMBERS SLY SLYLY SMALL SMART
SMASH SMASHED SMASHES SMASHING SMEAR SMEARED SMEARING SMEARS SMELL SMELLED SMELLING SMELLS SMILE
SMILED SMILES SMILING SMITH SMOKE SMOKED SMOKES SMOKING SMOKY SMOOTH SMUG SNAIL SNAILS SNAKE SNAKES
SNAP SNAPPED SNAPPING SNAPS SNEEZE SNEEZED SNEEZES SNEEZING SNIFF SNIFFED SNIFFING SNIFFS SNORE
SNORED SNORES SNORING SNOW SNOWED SNOWING SNOWMAN SNOWS SNOWY SNUG SO SOAK SOAKED SOAKING SOAKS SOAP
SOAR SOARED SOARING SOARS SOB SOBBED SOBBING SOBER SOBS SOCK SOCKS SOD SOFA SOFAS SOFT SOFTER SOFTLY
SOIL SOILS SOLAR SOLD SOLDIER SOLDIERS SOLE SOLEMN SOLES SOLID SOLO SOLVE SOLVED SOLVES SOLVING
SOMBER SOME SOMEBODY SOMEHOW SOMEONE SOMEWHERE SON SONG SONGS SONNET SONNETS SONS SOON SOOT SOOTY
SORE SORROW SORRY SORT SORTED SORTING SORTS SOUL SOULS SOUND SOUNDED SOUNDING SOUNDS SOUP SOUPS SOUR
SOUTH SOW SOWED SOWING SOWS SOY SPA SPACE SPADE SPADES SPARE SPARED SPARES SPARING SPARK SPARKS
SPARROW SPARROWS SPEAK SPEAKS SPEAR SPEARS SPED SPEECH SPEECHES SPEED SPELL SPELLED SPELLING SPELLS
SPEND SPENT SPHERE SPHERES SPICE SPICES SPICY SPIDER SPIDERS SPIES SPIFFY SPILL SPILLED SPILLING
SPILLS SPILT SPIN SPINS SPIRE SPIRES SPIRIT SPIRITS SPIT SPLIT SPLITS SPOIL SPOILED SPOILING SPOILS
SPOKE SPOKEN SPOON SPOONS SPORT SPORTS SPOT SPOTS SPOTTED SPOTTING SPRANG SPRAY SPRAYED SPRAYING
SPRAYS SPREAD SPRING SPRINGS SPRUCE SPRUCES SPRY SPUN SPY SQUARE SQUARES SQUID SQUIDS SQUINT
SQUINTED SQUINTING SQUINTS SQUIRREL SQUIRRELS STABLE STABLES STAFF STAFFS STAGE STAGES STAIN STAINED
STAINING STAINS STAIR STAIRS STALE STALK STALKS STALL STALLS STAMP STAMPED STAMPING STAMPS STAND
STANDS STAR STARE STARED STARES STARING STARK STARS START STARTED STARTING STARTS STATION STATIONS
STATUE STATUES STAY STAYED STAYING STAYS STEADY STEAL STEAM STEAMED STEAMING STEAMS STEEL STEEP
STEER STEERED STEERING STEERS STEM STEMS STEP STEPPED STEPPING STEPS STERN STEW STEWS STICK STICKS
STICKY STIFF STIFFLY STIFLE STIFLED STIFLES STIFLING STILE STILES STILL STILLY STILT STILTS STING
STINT STIR STIRRED STIRRING STIRS STITCH STITCHED STITCHES STITCHING STOLE STONE STONES STONY STOOD
STOOL STOOLS STOP STOPPED STOPPING STOPS STORE STORED STORES STORIES STORING STORM STORMS STORMY
STORY STOUT STOVE STOVES STRAND STRANDS STRANGE STRAW STRAWS STRAY STRAYED STRAYING STRAYS STREAM
STREAMS STREET STREETS STRICT STRICTLY STRIKE STRING STRINGS STRIP STRIPE STRIPES STROLL STROLLED
STROLLING STROLLS STRONG STRUCK STUB STUBS STUCK STUDENT STUDENTS STUDIED STUDIES STUDIO STUDIOS
STUDY STUDYING STUFF STUFFED STUFFING STUFFS STUFFY STUMBLE STUMBLED STUMBLES STUMBLING STUMP STUMPS
STUNG STURDY STY STYLE STYLES STYLISH STYLIST STYLISTIC SUB SUBJECT SUBJECTS SUBTLE SUBTLY SUCH
SUDDEN SUE SUFFER SUFFERED SUFFERING SUFFERS SUGAR SUGARS SUIT SUITS SULKY SULLEN SULTRY SUM SUMMER
SUMMERS SUMMIT SUMMITS SUMS SUN SUNBEAM SUNG SUNK SUNLIT SUNNY SUNS SUNSET SUPER SUPPER SUPPERS
SUPPLIED SUPPLIES SUPPLY SUPPLYING SURE SURELY SURLY SWALLOW SWALLOWS SWAM SWAMP SWAMPS SWAN SWANS
SWARM SWARMED SWARMING SWARMS SWAY SWAYED SWAYING SWAYS SWEAR SWEAT SWEDE SWEEP SWEET SWEETER SWELL
SWELLED SWELLING SWELLS SWEPT SWIFT SWIFTLY SWIM SWIMMER SWIMMERS SWIMS SWING SWIRL SWIRLED SWIRLING
SWIRLS SWORD SWORDS SWORE SWORN SWUM SWUNG SYMBOL SYMBOLS SYRUP SYSTEM SYSTEMS TAB TABLE TABLES
TABLET TABLETS TACIT TACITLY TACK TACKED TACKING TACKS TACT TACTFUL TACTIC TACTICS TACTILE TAD TAG
TAIL TAILOR TAILORS TAILS TAKE TAKEN TAKES TALE TALENT TALENTS TALES TALK TALKED TALKING TALKS TALL
TALLER TALLIED TALLIES TALLY TALLYING TAME TAMED TAMES TAMING TAN TANGLE TANGLED TANGLES TANGLING
TANGY TANK TANKS TAP TAPE TAPES TAPPED TAPPING TAPS TAR TARDY TART TARTS TASK TASKS TASTE TASTED
TASTES TASTING TASTY TAT TAUGHT TAUT TAVERN TAVERNS TAWNY TAX TAXI TAXIS TEA TEACH TEACHER TEACHERS
TEAL TEAM TEAMS TEAPOT TEAPOTS TEAR TEARS TEAS TEASE TEASED TEASES TEASING TEE TEEM TEEMED TEEMING
TEEMS TEETH TELL TELLS TEMPER TEMPERS TEMPLE TEMPLES TEMPT TEMPTED TEMPTING TEMPTS TEN TEND TENDED
TENDER TENDING TENDS TENSE TENT TENTH TENTS TEPID TERM TERMS TEST TESTED TESTIFIED TESTIFIES TESTIFY
TESTIFYING TESTING TESTS TEXT TEXTS THAN THANK THANKED THANKING THANKS THAT THAW THAWED THAWING
THAWS THE THEE THEIR THEM THEME THEMES THEN THERE THEREBY THESE THEY THICK THIEF THIMBLE THIMBLES
THIN THING THINGS THINK THINKS THIRD THIRST THIRSTY THIRTY THIS THISTLE THISTLES THORN THORNS THOSE
THOU THOUGH THOUGHT THREAD THREADS THREE THREW THRIFT THRIFTY THRILL THROAT THROATS THRONE THRONES
THROUGH THROW THROWN THROWS THUMB THUMBS THUNDER THUS THY TIC TICK TICKED TICKET TICKETS TICKING
TICKLE TICKLED TICKLES TICKLING TICKS TICS TIDAL TIDE TIDES TIDIED TIDIES TIDILY TIDY TIDYING TIE
TIED TIES TIGER TIGERS TIGHT TIGHTLY TILE TILES TILL TILLED TILLING TILLS TILT TILTED TILTING TILTS
TIMBER TIMBERS TIME TIMED TIMELY TIMES TIMID TIMIDLY TIMING TIN TINNY TINS TINT TINTED TINTING TINTS
TINY TIP TIPPED TIPPING TIPS TIPSY TIPTOE TIRE TIRED TIRES TIRING TITLE TITLES TIZZY TO TOAD TOADS
TOAST TOASTED TOASTING TOASTS TODAY TOE TOES TOFFEE TOFFEES TOGETHER TOIL TOILED TOILET TOILETS
TOILING TOILS TOLD TOLL TOLLS TOMATO TOMB TOMBS TOMORROW TON TONE TONES TONGUE TONGUES TONIGHT TOO
TOOK TOOL TOOLS TOOTH TOP TOPIC TOPICS TOPS TORCH TORCHES TORE TORN TOSS TOSSED TOSSES TOSSING TOT
TOTAL TOTALITY TOTALLY TOUCH TOUCHED TOUCHES TOUCHING TOUGH TOUR TOURED TOURING TOURS TOW TOWARD
TOWED TOWEL TOWELS TOWER TOWERS TOWING TOWN TOWNS TOWS TOY TOYS TRACE TRACED TRACES TRACING TRACK
TRACKED TRACKING TRACKS TRACTOR TRACTORS TRADE TRADED TRADES TRADING TRAIL TRAILED TRAILING TRAILS
TRAIN TRAINED TRAINING TRAINS TRAP TRAPPED TRAPPING TRAPS TRAVEL TRAVELED TRAVELING TRAVELS TRAY
TRAYS TREAD TREAT TREATED TREATIES TREATING TREATS TREATY TREE TREES TRELLIS TRELLISES TREMBLE
TREMBLED TREMBLES TREMBLING TREMOR TREMORS TRIAL TRIALS TRIBAL TRIBE TRIBES TRICK TRICKED TRICKING
TRICKS TRICKY TRIED TRIES TRILL TRILLED TRILLING TRILLS TRIM TRIMMED TRIMMING TRIMS TRIO TRIOS TRIP
TRIPPED TRIPPING TRIPS TRITE TRIVIAL TROD TROLL TROLLS TROT TROTS TROTTED TROTTING TROUT TROUTS
TROWEL TROWELS TRUCK TRUCKS TRUE TRULY TRUMPET TRUMPETS TRUNK TRUNKS TRUST TRUSTED TRUSTING TRUSTS
TRUSTY TRUTH TRUTHS TRY TRYING TUB TUBE TUBES TUBS TUCK TUCKED TUCKING TUCKS TUFT TUFTS TUG TUGGED
TUGGING TUGS TULIP TULIPS TUMBLE TUMBLED TUMBLES TUMBLING TUNE TUNED TUNES TUNIC TUNICS TUNING
TUNNEL TUNNELS TURKEY TURKEYS TURN TURNED TURNING TURNIP TURNIPS TURNS TURTLE TURTLES TUSK TUSKS TUT
TUTOR TUTORS TUTU TUTUS TUX TWEED TWELVE TWENTY TWICE TWIG TWIGS TWILIGHT TWILIT TWILL TWIN TWINS
TWIRL TWIRLED TWIRLING TWIRLS TWIST TWISTED TWISTING TWISTS TWITCH TWITCHED TWITCHES TWITCHING TWO
TYING TYPE TYPED TYPES TYPICAL TYPIFY TYPING TYPIST TYPISTS UDDER UDDERS UGLY ULTRA UMBER UMBRELLA
UMBRELLAS UMPIRE UMPIRES UNABLE UNAWARE UNCLE UNCLES UNDER UNDERWEAR UNDO UNDONE UNFIT UNFOLD
UNFOLDED UNFOLDING UNFOLDS UNIFIED UNIFIES UNIFY UNIFYING UNION UNIONS UNIT UNITE UNITED UNITES
UNITING UNITS UNITY UNKNOWN UNLIT UNLOCK UNLOCKED UNLOCKING UNLOCKS UNPACK UNPACKED UNPACKING
UNPACKS UNTIDY UNTIE UNTIL UNTO UNWED UP UPON UPPER UPSET UPWARD URBAN URGE URGED URGES URGING URN
URNS US USE USED USEFUL USER USERS USES USING USUAL UTILITIES UTILITY UTILIZE UTILIZED UTILIZES
UTILIZING UTMOST UTTER UTTERED UTTERING UTTERLY UTTERS VAGUE VAIN VALE VALES VALID VALLEY VALLEYS
VALUE VALUED VALUES VALUING VALVE VALVES VAN VANISH VANISHED VANISHES VANISHING VANITY VANS VARIED
VARIES VARY VARYING VASE VASES VAST VAT VATS VAULT VAULTS VEER VEERED VEERING VEERS VEIL VEILS VEIN
VEINS VELVET VERB VERBS VERGE VERSE VERSES VERY VESSEL VESSELS VEST VESTS VET VEX VEXED VEXES VEXING
VIA VICE VICTORIES VICTORY VIE VIEW VIEWED VIEWING VIEWS VILE VILIFY VILLA VILLAGE VILLAGES VILLAS
VIM VINE VINES VINYL VIOLA VIOLAS VIOLET VIOLETS VIOLIN VIOLINS VIRTUE VIRTUES VISIBILITY VISIT
VISITED VISITING VISITS VISTA VISTAS VITAL VITALITY VIVID VIVIDLY VOCAL VOICE VOICES VOID VOLE VOLES
VOLUME VOLUMES VOTE VOTES VOW VOWED VOWEL VOWELS VOWING VOWS VOYAGE VOYAGES WAD WADE WADED WADES
WADING WAFER WAFERS WAG WAGE WAGER WAGERS WAGES WAGGED WAGGING WAGON WAGONS WAGS WAIL WAILED WAILING
WAILS WAIST WAISTS WAIT WAITED WAITING WAITS WAKE WAKED WAKES WAKING WALK WALKED WALKING WALKS WALL
WALLET WALLETS WALLS WALNUT WALNUTS WAN WAND WANDER WANDERED WANDERER WANDERERS WANDERING WANDERS
WANDS WANE WANED WANES WANING WANT WANTED WANTING WANTS WAR WARBLE WARBLED WARBLER WARBLERS WARBLES
WARBLING WARD WARDEN WARDENS WARDROBE WARDROBES WARDS WARE WARM WARMED WARMER WARMEST WARMING WARMLY
WARMS WARMTH WARN WARNED WARNING WARNS WARREN WARRENS WARS WARY WAS WASH WASHED WASHES WASHING WASP
WASPS WASTE WASTED WASTES WASTING WATCH WATCHED WATCHES WATCHING WATER WATERED WATERING WATERS WAVE
WAVED WAVER WAVERED WAVERING WAVERS WAVES WAVING WAVY WAX WAXED WAXES WAXING WAY WAYS WE WEAK WEAKER
WEALTH WEAPON WEAPONS WEAR WEARER WEARS WEARY WEASEL WEASELS WEATHER WEAVE WEAVER WEAVERS WEB WEBBED
WEBS WED WEDDED WEDDING WEDDINGS WEDGE WEDGES WEE WEED WEEDS WEEK WEEKEND WEEKENDS WEEKS WEEP WEEPS
WEIGH WEIGHED WEIGHING WEIGHS WEIGHT WEIGHTS WEIRD WELCOME WELCOMED WELCOMES WELCOMING WELD WELDED
WELDING WELDS WELL WELLS WENT WEPT WERE WEST WET WHALE WHALES WHAT WHEAT WHEEL WHEELS WHEN WHENEVER
WHERE WHEREBY WHEREVER WHETHER WHICH WHILE WHIM WHIMS WHIP WHIPPED WHIPPING WHIPS WHIRL WHIRLED
WHIRLING WHIRLS WHISKER WHISKERS WHISPER WHISPERED WHISPERING WHISPERS WHISTLE WHISTLED WHISTLES
WHISTLING WHIT WHITE WHO WHOEVER WHOLE WHOM WHOSE WHY WICK WICKED WICKS WIDE WIDEN WIDENED WIDENING
WIDENS WIDER WIDOW WIDOWER WIDOWERS WIDOWS WIDTH WIFE WIG WIGS WILD WILDER WILDLY WILL WILLOW
WILLOWS WILT WILTED WILTING WILTS WILY WIN WINCE WINCED WINCES WINCING WIND WINDMILL WINDMILLS
WINDOW WINDOWS WINDS WINDY WINE WINES WING WINGS WINK WINKED WINKING WINKS WINNER WINNERS WINS
WINTER WINTERS WINTRY WIPE WIPED WIPES WIPING WIRE WIRES WIRY WISDOM WISE WISER WISH WISHED WISHES
WISHING WISP WISPY WISTFUL WIT WITCH WITCHES WITH WITHIN WITHOUT WITS WITTILY WITTY WIVES WIZARD
WIZARDS WOBBLE WOBBLED WOBBLES WOBBLING WOE WOKE WOKEN WOLF WOLVES WOMAN WOMB WOMBAT WOMBATS WOMBS
WOMEN WON WONDER WONDERED WONDERING WONDERS WOO WOOD WOODEN WOODS WOODY WOOL WOOLLY WORD WORDS WORDY
WORE WORK WORKED WORKER WORKERS WORKING WORKS WORLD WORLDS WORM WORMS WORMWOOD WORN WORRIED WORRIES
WORRY WORRYING WORSE WORST WORTH WORTHY WOULD WOUND WOUNDS WOVE WOVEN WOW WRAP WRAPPED WRAPPING
WRAPS WRATH WREATH WREATHS WRECK WRECKED WRECKING WRECKS WREN WRENS WRIGGLE WRIGGLED WRIGGLES
WRIGGLING WRIST WRISTS WRITE WRITER WRITERS WRITES WRITTEN WRONG WROTE WRY YACHT YACHTS YAK YAKS YAM
YAMS YAP YARD YARDS YARN YARNS YAWN YAWNED YAWNING YAWNS YE YEA YEAR YEARN YEARNED YEARNING YEARNS
YEARS YELL YELLED YELLING YELLOW YELLS YELP YELPED YELPING YELPS YEN YES YET YETI YETIS YEW YEWS
YIELD YIELDED YIELDING YIELDS YIP YOLK YOLKS YON YONDER YORE YOU YOUNG YOUR YOURS YOUTH YOUTHS YULE
ZANY ZEAL ZEBRA ZEBRAS ZERO ZEROS ZEST ZESTY ZIGZAG ZINC ZIP ZIPPED ZIPPING ZIPPY ZIPS ZONE ZONES
ZOO ZOOM ZOOMED ZOOMING ZOOMS ZOOS
