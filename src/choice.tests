import ./counts

// Ulmus reaches exactly 2%, Tilia 1.999999% and Typha 100%.
fn chosen(choice: Choice) -> Text {
  core = counts.parse("""
    taxon,group,1,2
    Pinus,Trees,98,98000001
    Ulmus,Trees,2,0
    Tilia,Trees,0,1999999
    Fagus,Trees,0,0
    Typha,Water plants,100,0
    """)
  var names = List<Text>()
  for i, has_curve in choice.decide(Percentages(core, ["Trees"])) {
    if has_curve { names.push(core.taxa[i].name) }
  }

  names.join(" ")
}

test chosen {
  Choice {}                                        => "Pinus Ulmus Tilia Fagus Typha"
  Choice { minimum: 1.9999 }                       => "Pinus Ulmus Tilia Typha"
  Choice { minimum: 2 }                            => "Pinus Ulmus Typha"
  Choice { minimum: 2.0001 }                       => "Pinus Typha"
  Choice { minimum: 100 }                          => "Typha"
  Choice { hidden: ["PINUS", "Tilia"] }            => "Ulmus Fagus Typha"
  Choice { hidden_groups: ["water\u{a0} plants"] } => "Pinus Ulmus Tilia Fagus"
  Choice { shown: ["fagus"], hidden_groups: ["Trees"], minimum: 2 } => "Fagus Typha"
}
