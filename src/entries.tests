test shown_label {
  "EU"        => "EU"
  ""          => "blank"
  "blank"     => `"blank"`
  `"blank"`   => `"\"blank\""`
  `a" or "b`  => `"a\" or \"b"`
  "a\nb"      => `"a\u000ab"`
  `a \u000ab` => `"a \\u000ab"`
}
