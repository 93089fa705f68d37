// A race that several files' scenes start from.
import test_tabs { BrowserTab }
import server/scenarios { TestClient, wait }
import /share/race_time { march }
import ./account { joined }
import ./camps { give_long_pass }
import ./model/race { RaceDetails }
import ./races

// It's Monday at 16:00, and Ann's race of 300 km started at 08:00. Its markers' ids are 1 to 30. Bo
// is on the crew with no delay, and Mum is family with an hour's.
pub data LongRace { id: Text, ann: TestClient, bo: TestClient, mum: TestClient }

pub fn LongRace.new() -> LongRace {
  wait(7h)
  ann = joined("ann")
  details = RaceDetails { name: "Long Sands", start: march("01 08:00"), utc_offset: 0 }
  id = ann.send(Server.races.create(details, 300.0, 10.0))
  _ = give_long_pass(ann, id, "bo", :crew)
  _ = give_long_pass(ann, id, "mum", :family, 60)
  LongRace { id, ann, bo: joined("bo"), mum: joined("mum") }
}

pub fn LongRace.anns_screen(self, section: Str) -> BrowserTab {
  @ann.open_tab("/races/{@id}/{section}")
}

pub fn LongRace.bos_screen(self) -> BrowserTab { @bo.open_tab("/follow/{@id}") }
pub fn LongRace.mums_screen(self) -> BrowserTab { @mum.open_tab("/follow/{@id}") }
