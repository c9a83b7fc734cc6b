test file_argument {
  "Az09._-/x" => "Az09._-/x"
  "-x.svg"    => "./-x.svg"
  "-x y"      => "'./-x y'"
  "a+b"       => "'a+b'"
  "é"         => "'é'"
  "'a'"       => `''\''a'\'''`
}
