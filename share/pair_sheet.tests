import ./crosswalk { Pairs }

fn reading(pasted: Str) -> Text {
  from = term_list.read("wool\nbeads, glass\n12\" disc")
  crosswalk = Crosswalk { from, to: term_list.read("Fibre\nGlass"), pairs: Pairs {} }
  pairs = read(pasted, crosswalk) catch e { return "{e.line}: {e.message}" }
  pairs.map(pair => "{pair.from}>{pair.to else ""}").join("|")
}

test reading {
  " WOOL \t fibre\r\n\t\nbeads, glass\tGlass\t\n" => "wool>fibre|beads, glass>glass"
  "wool\t \nbeads, glass"      => "wool>|beads, glass>"
  "12\" disc\tGlass"           => "12\" disc>glass"
  "\"12\"\" disc\"\tGlass"     => "12\" disc>glass"
  ""                           => ""
  "wool\tFibre\n\nWool\tFibre" => "3: “Wool” is in this paste twice."
  "Fibre\twool"                => "1: “Fibre” isn't on the old list."
  "\tFibre"                    => "1: “” isn't on the old list."
  "wool\twool"                 => "1: “wool” isn't on the new list."
  "wool\t\tFibre"              => "1: This has more than two columns."
}
