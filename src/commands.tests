test parse {
  "a"                             => :ask(none, :first)
  " B "                           => :ask(none, :second)
  "12why"                         => :ask(12, :why)
  "3 a"                           => :ask(3, :first)
  "3"                             => :reread(3)
  "give  up"                      => :give_up
  "code vicar"                    => :code(:vicar)
  "accuse the Cook"               => :accuse(:cook)
  "accuse Mrs Carry"              => :accuse(:cook)
  "accuse"                        => :accuse(none)
  "accuse the"                    => :accuse(none)
  "accuse cook butler"            => :accuse(none)
  "accuse not the cook"           => :accuse(none)
  "accuse Mrs Carry, the cook"    => :accuse(:cook)
  "accuse Dr. Checksum"           => :accuse(:doctor)
  "accuse Dr.Checksum"            => :accuse(:doctor)
  "accuse the butler!"            => :accuse(:butler)
  "code Mrs. Carry"               => :code(:cook)
  "accuse gardener?"              => :accuse(none)
  "accuse cook, butler"           => :accuse(none)
  "accuse Polly Nomial, the cook" => :accuse(none)
  "accuse ..."                    => :accuse(none)
  "accuse, cook"                  => none
  "a."                            => none
  ""                              => none
  "c"                             => none
  "3é"                            => none
  "-1a"                           => none
  "99999999999999999999a"         => none
}
