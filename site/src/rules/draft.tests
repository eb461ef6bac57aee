test letters_in {
  "Web"                        => "WEB"
  "7o'wl,"                     => "OWL"
  "café"                       => "CAF"
  ""                           => ""
  "abcdefghijklmnopqrstuvwxyz" => "ABCDEFGHIJKLMNOPQRST"
}
