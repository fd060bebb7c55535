// Judges each link that the records call a backup against the link that it's meant to protect.
import ./inventory { Interface }
import ./paths
import ./reach { Span }
import ./records { Record }
import ./routes { RoutedLink, Standing }
import ./ways { Gaps, Pair }

part proofs/backups

pub type Verdict =
  | reliable  // Both links are on the equipment, and the backup can take over after any one break.
  | shared(segments: List<Text>)
  | stale(name: Text)
  | no_route(name: Text)
  | no_way(a: Text, b: Text)  // the protected link's islands
  | unavoidable(segments: List<Text>)

pub data Backup { name: Text, protects: Text, verdict: Verdict }

// Whether one of the backups says that the segment carries both of these links.
pub spec fn exposes(backups: [Backup], spare: Record, primary: Record, segment: Text) -> Bool {
  any backup in backups {
    backup.name == spare.name
      and backup.protects == primary.name
      and backup.verdict is :shared(segments)
      and segments.has(segment)
  }
}

// Whether one of the backups says that the spare can't be relied on for the primary.
pub spec fn warns_of(backups: [Backup], spare: Record, primary: Record) -> Bool {
  any backup in backups {
    backup.name == spare.name
      and backup.protects == primary.name
      and backup.verdict is not :reliable
  }
}

// Whether the equipment has the record's link, and its route is known.
spec fn is_documented(standing: Standing, links: [RoutedLink]) -> Bool {
  standing is :live(at) and at < links.size and links[at].is_documented()
}

spec fn joins(routed: RoutedLink, one: Text, other: Text, interfaces: [Interface]) -> Bool {
  a = reach.island_of(routed.link.a, interfaces)
  b = reach.island_of(routed.link.b, interfaces)
  (a == one and b == other) or (a == other and b == one)
}

spec data Visits { islands: List<Text> }

// Whether links that are recorded as avoiding the segment lead from one of the primary's islands to
// the other, include the spare, and visit no island twice.
spec fn has_way_round(
  segment: Text,
  spare: RoutedLink,
  primary: RoutedLink,
  interfaces: [Interface],
  links: [RoutedLink],
) -> Bool {
  opaque
  reach.is_spared(spare.route(), segment) and any way: Visits {
    reach.are_distinct(way.islands)
      and way.islands.first() == reach.island_of(primary.link.a, interfaces)
      and way.islands.last() == reach.island_of(primary.link.b, interfaces)
      and (any at in 1..way.islands.size {
        joins(spare, way.islands[at - 1], way.islands[at], interfaces)
      })
      and every at in 1..way.islands.size {
        any routed in links {
          reach.is_spared(routed.route(), segment)
            and joins(routed, way.islands[at - 1], way.islands[at], interfaces)
        }
      }
  }
}

// A link between two islands needs a way round each of its segments.
pub spec fn can_take_over(
  spare: RoutedLink,
  primary: RoutedLink,
  interfaces: [Interface],
  links: [RoutedLink],
) -> Bool {
  opaque
  reach.island_of(primary.link.a, interfaces) == reach.island_of(primary.link.b, interfaces)
    or every segment: Text {
      if reach.is_lost(primary.route(), segment) {
        has_way_round(segment, spare, primary, interfaces, links)
      }
    }
}

// `standings` has an item for each record.
pub fn judge_all(
  all_records: [Record],
  standings: [Standing],
  interfaces: [Interface],
  links: [RoutedLink],
) -> List<Backup> {
  require standings.size == all_records.size
  claim result.size == all_records.sum(record => record.protects.size)

  // Every segment that a backup shares with any link that it protects is exposed.
  claim every backup in all_records {
    every protected in backup.protects {
      protected < all_records.size and every segment in backup.segments {
        if all_records[protected].segments.has(segment) {
          exposes(result, backup, all_records[protected], segment)
        }
      }
    }
  }

  // If they all pass, every backup and all that it protects are there, with known routes.
  claim if result.all(backup => backup.verdict is :reliable) {
    every at, backup in all_records {
      every protected in backup.protects {
        is_documented(standings[at], links)
          and standings.get(protected) is some(standing)
          and is_documented(standing, links)
      }
    }
  }

  // A backup passes only if it can carry the traffic, whichever of the other link's segments
  // breaks.
  claim every at, backup in all_records {
    every protected in backup.protects {
      protected < all_records.size
        and (warns_of(result, backup, all_records[protected])
          or (standings[at] is :live(spare)
            and standings[protected] is :live(primary)
            and spare < links.size
            and primary < links.size
            and can_take_over(links[spare], links[primary], interfaces, links)))
    }
  }

  (islands, spans) = reach.number_islands(interfaces, links)
  gaps = ways.find_gaps(islands.size, spans, live_pairs(all_records, standings))
  var backups = List<Backup>()
  for at, backup in all_records {
    for protected in backup.protects {
      primary = all_records[protected]
      var verdict = judge(backup, standings[at], primary, standings[protected], links)
      if verdict is :reliable and pair_of(standings[at], standings[protected]) is some(pair) {
        verdict = judge_ways(pair, spans[pair.primary], gaps, islands)
        proof if verdict is :reliable { holds_of_names(pair, islands, spans, interfaces, links) }
      }

      backups.push(Backup { name: backup.name, protects: primary.name, verdict })
    }
  }

  backups
}

fn pair_of(its_standing: Standing, primary_standing: Standing) -> Pair? {
  :live(backup) = its_standing else return none
  :live(primary) = primary_standing else return none
  Pair { backup, primary }
}

fn live_pairs(all_records: [Record], standings: [Standing]) -> List<Pair> {
  claim every at, backup in all_records {
    every protected in backup.protects {
      if standings.get(at) is some(:live(spare))
          and standings.get(protected) is some(:live(primary)) {
        result.has(Pair { backup: spare, primary })
      }
    }
  }

  var pairs = List<Pair>()
  for at, backup in all_records {
    for protected in backup.protects {
      if pair_of(standings[at], standings[protected]) is some(pair) { pairs.push(pair) }
    }
  }

  pairs
}

// A shared segment is reported even if a link is down, since mending the link wouldn't cure it.
fn judge(
  backup: Record,
  its_standing: Standing,
  primary: Record,
  primary_standing: Standing,
  links: [RoutedLink],
) -> Verdict {
  // Every segment that carries both links is exposed, and no other.
  claim every segment in backup.segments {
    if primary.segments.has(segment) { result is :shared(segments) and segments.has(segment) }
  }

  claim if result is :shared(segments) {
    segments.size > 0 and every segment in segments {
      backup.segments.has(segment) and primary.segments.has(segment)
    }
  }

  // Nobody is told to rely on a link that isn't there, or whose route is unknown.
  claim if result is :reliable {
    is_documented(its_standing, links) and is_documented(primary_standing, links)
  }

  // There are no false alarms here. `judge_ways` may still find that the backup leads nowhere.
  claim if is_documented(its_standing, links) and is_documented(primary_standing, links) {
    result is :reliable | :shared(_)
  }

  shared = backup.segments.filter(segment => primary.segments.has(segment))
  if not shared.is_empty() { return :shared(shared) }
  doubt(backup, its_standing, links) else doubt(primary, primary_standing, links) else :reliable
}

fn doubt(record: Record, standing: Standing, links: [RoutedLink]) -> Verdict? {
  :live(at) = standing else return :stale(record.name)
  if links[at].is_documented() { none } else { :no_route(record.name) }
}

fn judge_ways(pair: Pair, primary: Span, gaps: Gaps, islands: [Text]) -> Verdict {
  if primary.a == primary.b { return :reliable }
  if gaps.no_way.has(pair) { return :no_way(islands[primary.a], islands[primary.b]) }
  unavoidable = gaps.unavoidable.get(pair) else return :reliable
  some(:over(segments)) = primary.route else panic("a link with a segment has a route")
  :unavoidable(segments.filter(segment => unavoidable.has(segment)))
}
