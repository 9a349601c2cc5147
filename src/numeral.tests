fn count(text: Str) -> Int? { Count.read(text)?.value }

test count {
  "0"                     => 0
  "0.0e99"                => 0
  "007"                   => 7
  "4_000_000_000"         => 4_000_000_000
  "2.5e9"                 => 2_500_000_000
  "2.5E+9"                => 2_500_000_000
  "2.000e9"               => 2_000_000_000
  "250.0"                 => 250
  "1200e-2"               => 12
  "9223372036854775807"   => 9_223_372_036_854_775_807
  "9223372036854775808"   => none
  "1e19"                  => none
  "1e9223372036854775807" => none
  "1.5"                   => none
  "-1"                    => none
  "1,000"                 => none
  "250.000"               => none
  "1__0"                  => none
  "1."                    => none
  "1e"                    => none
  "e9"                    => none
  ""                      => none
}

test "however its thousands are marked, a count is refused or is the one meant" (leading: u16) {
  meant = Int(leading) * Int(10).pow(each(0..=12))
  written = meant.with_commas().replace(",", each(",", ".", "'", " ", "\u{a0}", "_"))
  expect (count(written) else meant) == meant
}

fn risk(text: Str) -> Text { Risk.read(text).map(found => "{found}") else "refused" }

test risk {
  "0"                      => "0"
  "1.000"                  => "1"
  "0.000_001"              => "1e-6"
  "25e-2"                  => "0.25"
  "0.99999999999999"       => "0.9999999999"
  "1e-9223372036854775807" => "1e-9223372036854775807"
  "1.00000000000001"       => "refused"
  "1e9"                    => "refused"
  "-0.1"                   => "refused"
  "1%"                     => "refused"
}
