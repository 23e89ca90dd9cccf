// Matches the groups that the lab names in its options with those of the counts file.
import ./counts { Core, name_key }
import ./sheet { Mistake }

fn is_same_name(a: Str, b: Str) -> Bool { name_key(a) == name_key(b) }

// Refuses a name that no group has.
pub fn check_groups(core: Core, names: [Text]) {
  claim fails == any name in names {
    every taxon in core.taxa { name_key(taxon.group) != name_key(name) }
  }

  groups = core.groups()
  for name in names {
    if not groups.any(group => is_same_name(group, name)) {
      fail Mistake { message: "there's no group \"{name}\", only {groups.join(", ")}" }
    }
  }
}

// Finds the groups that the lab named, and returns them as the counts file spells and orders them.
pub fn choose_groups(core: Core, names: [Text]) -> List<Text> {
  claim fails == any name in names {
    every taxon in core.taxa { name_key(taxon.group) != name_key(name) }
  }

  // A taxon's group is chosen if the lab named it, and not otherwise.
  claim if succeeds {
    every taxon in core.taxa {
      result.has(taxon.group) == any name in names { name_key(taxon.group) == name_key(name) }
    }
  }

  claim if succeeds {
    every group in result {
      any taxon in core.taxa { taxon.group == group }
    }
  }

  check_groups(core, names)
  core.groups().filter(group => names.any(name => is_same_name(group, name)))
}
