test letters {
  0      => ""
  1      => "a"
  26     => "z"
  27     => "aa"
  52     => "az"
  53     => "ba"
  702    => "zz"
  703    => "aaa"
  16_384 => "xfd"
}
