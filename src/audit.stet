// Everything that's found out about a network.
import ./backups { Backup }
import ./breaks { Exposure }
import ./cables { SegmentList }
import ./ignoring
import ./inventory { Interface, Inventory }
import ./pairing { Fault, Link }
import ./patterns { Patterns }
import ./reach
import ./records { Record }
import ./routes { RoutedLink, Standing }
import ./survey { Survey }

pub data Audit {
  interfaces: List<Interface>,
  records: List<Record>,
  links: List<RoutedLink>,
  faults: List<Fault>,
  ignored: Set<Size>,
  standings: List<Standing>,  // one for each record
  backups: List<Backup>,
  exposure: Exposure,
  survey: Survey?,    // if there's a list of segments
  is_ignoring: Bool,  // There are names to ignore, though they may match nothing.
}

// Whether the equipment has the link, and a record of it gives a route that avoids the segment.
spec fn is_known_to_survive(
  routed: RoutedLink,
  segment: Text,
  equipment: Inventory,
  records: [Record],
  list: SegmentList?,
  ignored: Set<Size>,
) -> Bool {
  ignoring.are_well_set_without(ignored, equipment.interfaces, routed.link.a, routed.link.b)
    and routes.is_routed_by(routed, records, equipment, list)
    and reach.is_spared(routed.route(), segment)
}

// Whether a record of the link names a segment, or says that it's on land within one island.
spec fn has_written_route(link: Link, equipment: Inventory, records: [Record]) -> Bool {
  a = reach.island_of(link.a, equipment.interfaces)
  b = reach.island_of(link.b, equipment.interfaces)
  any record in records {
    routes.describes(record, link, equipment)
      and (record.segments.size > 0 or (record.says_land and a == b))
  }
}

// Whether the link's route, if it has one, is over land or else over listed segments that join its
// islands.
spec fn is_carried(routed: RoutedLink, list: SegmentList, interfaces: [Interface]) -> Bool {
  route = routed.route() else return true
  a = reach.island_of(routed.link.a, interfaces)
  b = reach.island_of(routed.link.b, interfaces)
  match route {
    :land => a == b
    :over(segments) => list.bears_out(segments, a, b)
  }
}

// Whether the equipment has both links, and a way through the backup survives each of the primary's
// breaks.
spec fn is_protected_by(
  primary: Record,
  backup: Record,
  equipment: Inventory,
  links: [RoutedLink],
) -> Bool {
  any spare in links {
    any main in links {
      routes.describes(backup, spare.link, equipment)
        and routes.describes(primary, main.link, equipment)
        and backups.can_take_over(spare, main, equipment.interfaces, links)
    }
  }
}

pub fn Audit.of(
  equipment: Inventory,
  records: [Record],
  list: SegmentList?,
  hub_name: Text?,
  ignore: Patterns?,
) -> Audit {
  // The findings leave out no interface and no link, so none can be hidden from `is_clean`.
  claim if succeeds {
    every at in 0..equipment.interfaces.size {
      pairing.appearances(result.links.map(routed => routed.link), result.faults, at)
          + Int(result.ignored.has(at))
        == 1
    }
  }

  claim if succeeds { result.is_ignoring == (ignore is not none) }

  // With no names to ignore, nothing is, and every link is correctly set as it stands.
  claim if succeeds and ignore is none {
    result.ignored.is_empty() and every routed in result.links {
      pairing.should_be_linked(equipment.interfaces, routed.link.a, routed.link.b)
    }
  }

  // Ignoring never takes a link out.
  claim if succeeds {
    every a in 0..equipment.interfaces.size {
      every b in 0..equipment.interfaces.size {
        if pairing.should_be_linked(equipment.interfaces, a, b) {
          any routed in result.links { routed.link.a == a and routed.link.b == b }
        }
      }
    }
  }

  // No link is made up, or guessed from three ends, even if one of them is ignored.
  claim if succeeds {
    every routed in result.links {
      link = routed.link
      ignoring.are_well_set_without(result.ignored, equipment.interfaces, link.a, link.b)
        and pairing.has_no_third_end(link, equipment.interfaces)
    }
  }

  // One finding never hides another: every shared segment and every island at risk is among them.
  claim if succeeds {
    every backup in records {
      every protected in backup.protects {
        protected < records.size and every segment in backup.segments {
          if records[protected].segments.has(segment) {
            backups.exposes(result.backups, backup, records[protected], segment)
          }
        }
      }
    }
  }

  claim if succeeds {
    (every routed in result.links { routes.is_routed_by(routed, records, equipment, list) })
      and every segment: Text {
        result.exposure.names_every_cut(segment, equipment.interfaces, result.links)
          and result.exposure.names_every_doubt(segment, equipment.interfaces, result.links)
      }
  }

  // No link is called documented on the strength of an empty cell.
  claim if succeeds {
    every routed in result.links {
      not routed.is_documented() or has_written_route(routed.link, equipment, records)
    }
  }

  // With a list, no link has a route that couldn't carry it.
  claim if succeeds and list is some(given) {
    every routed in result.links { is_carried(routed, given, equipment.interfaces) }
  }

  claim if succeeds and list is some(given) {
    result.survey is some(found)
      and found.names_just_the_isolated(given.segments, equipment.interfaces, result.exposure.hub)
  }

  // A backup that couldn't carry the traffic is always among them, and all isn't well.
  claim if succeeds {
    every backup in records {
      every protected in backup.protects {
        protected < records.size
          and (is_protected_by(records[protected], backup, equipment, result.links)
            or (backups.warns_of(result.backups, backup, records[protected])
              and not result.is_clean()))
      }
    }
  }

  // Nobody is told that all is well while one break could take a link and its backup.
  claim if succeeds and result.is_clean() {
    every backup in records {
      every protected in backup.protects {
        protected < records.size
          and every segment in backup.segments { not records[protected].segments.has(segment) }
      }
    }
  }

  // Nor while one break could part any group of islands from the hub.
  claim if succeeds and result.is_clean() {
    every segment: Text {
      every group: Set<Text> {
        if not group.has(result.exposure.hub)
            and any each in equipment.interfaces { group.has(each.island) } {
          any routed in result.links {
            breaks.leaves(routed, group, equipment.interfaces)
              and is_known_to_survive(routed, segment, equipment, records, list, result.ignored)
          }
        }
      }
    }
  }

  // Nor while the drawings and the equipment differ.
  claim if succeeds and result.is_clean() {
    result.faults.is_empty()
      and (every routed in result.links {
        routed.is_documented()
          and any record in records { routes.describes(record, routed.link, equipment) }
      })
      and every record in records {
        any routed in result.links { routes.describes(record, routed.link, equipment) }
      }
  }

  paired = ignoring.pair(equipment.interfaces, ignore)
  compared = routes.compare(equipment, paired, records, list)
  exposure = breaks.assess(equipment.interfaces, compared.links, hub_name)
  Audit {
    interfaces: equipment.interfaces,
    records,
    links: compared.links,
    faults: paired.faults,
    ignored: paired.ignored,
    standings: compared.standings,
    backups: backups.judge_all(records, compared.standings, equipment.interfaces, compared.links),
    exposure,
    survey: list.map(given => Survey.of(given, equipment.interfaces, compared.links, exposure.hub)),
    is_ignoring: ignore is not none,
  }
}

// Whether there's nothing to mend. A spare cable doesn't count, and nor does an ignored interface.
pub fn Audit.is_clean(self) -> Bool {
  @faults.is_empty()
    and @links.all(link => link.is_documented())
    and @standings.all(standing => standing is :live(_))
    and @backups.all(backup => backup.verdict is :reliable)
    and @exposure.is_none()
    and (@survey?.isolations.is_empty() else true)
}

// Giving a list never turns a network with something to mend into a clean one.
pub proof fn list_never_makes_clean(
  equipment: Inventory,
  records: [Record],
  list: SegmentList,
  hub_name: Text?,
  ignore: Patterns?,
) {
  require routes.have_different_ends(records, equipment)
  claim if Audit.of(equipment, records, list, hub_name, ignore) returns checked {
    if Audit.of(equipment, records, none, hub_name, ignore) returns believed {
      believed.is_clean() or not checked.is_clean()
    }
  }

  paired = ignoring.pair(equipment.interfaces, ignore)
  routes.list_only_removes_routes(equipment, paired, records, list)
}
