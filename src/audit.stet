// Everything that's found out about a network.
import ./backups { Backup }
import ./breaks { Exposure }
import ./inventory { Interface, Inventory }
import ./pairing { Fault }
import ./records { Record }
import ./routes { RoutedLink, Standing }

pub data Audit {
  interfaces: List<Interface>,
  records: List<Record>,
  links: List<RoutedLink>,
  faults: List<Fault>,
  standings: List<Standing>,  // one for each record
  backups: List<Backup>,
  exposure: Exposure,
}

pub fn Audit.of(equipment: Inventory, records: [Record], hub_name: Text?) -> Audit {
  paired = pairing.pair(equipment.interfaces)
  compared = routes.compare(equipment, paired.links, records)
  Audit {
    interfaces: equipment.interfaces,
    records,
    links: compared.links,
    faults: paired.faults,
    standings: compared.standings,
    backups: backups.judge_all(records, compared.standings),
    exposure: breaks.assess(equipment.interfaces, compared.links, hub_name),
  }
}

// Whether there's nothing to mend.
pub fn Audit.is_clean(self) -> Bool {
  @faults.is_empty()
    and @links.all(link => link.route is :over(_))
    and @standings.all(standing => standing is :live(_))
    and @backups.all(backup => backup.verdict is :separate)
    and @exposure.is_none()
}
