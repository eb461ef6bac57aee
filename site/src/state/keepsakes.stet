// Ways to take the portrait away with you.
import browser
import widgets/toasts
import ../paint/scene
import ./easel

pub action download_picture() {
  skip if running

  name = "{easel.sheet.title.lower_ascii().replace(" ", "-")}.png"
  png = await scene.print(easel.sheet).blob("image/png") else {
    toasts.show("This browser couldn’t make the picture.", kind: :error)
    return
  }

  Files.download(File([png], name, type: "image/png"))
}

pub action copy_words() {
  skip if running

  if await Clipboard.write(easel.sheet.text()) {
    toasts.show("Copied. Paste it somewhere with a typewriter font.")
  } else {
    toasts.show("This browser wouldn’t copy it.", kind: :error)
  }
}
