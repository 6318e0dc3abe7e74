// The small agency that many scenes start from.
import server/scenarios { TestClient }
import ../share/languages { Languages, usual_languages }
import ./account { signed_in }
import ./assignments { assign_job }
import ./clients { add_private_client, add_sharing_client }
import ./jobs { add_job }
import ./memory { add_pair }
import ./people { invited }
import ./work { look }

// Mia is the manager, and Jonas is a freelancer. The rest are the ids of three clients.
pub data Agency {
  mia: TestClient,
  jonas: TestClient,
  jonas_id: Text,
  alder: Text,
  birch: Text,
  cedar: Text,
}

// Alder shares with everyone but Birch, Birch shares nothing, and Cedar shares with everyone.
pub fn agency_where_alder_bars_birch() -> Agency {
  (mia, (jonas, jonas_id)) = (signed_in("admin"), invited("jonas"))
  birch = add_private_client(mia, "Birch")
  alder = add_sharing_client(mia, "Alder", except: [copy birch])
  Agency { jonas, jonas_id, alder, birch, cedar: add_sharing_client(mia, "Cedar"), mia }
}

// Alder shares with everyone but Cedar, and Birch and Cedar share with everyone.
pub fn agency_where_alder_bars_cedar() -> Agency {
  (mia, (jonas, jonas_id)) = (signed_in("admin"), invited("jonas"))
  (birch, cedar) = (add_sharing_client(mia, "Birch"), add_sharing_client(mia, "Cedar"))
  alder = add_sharing_client(mia, "Alder", except: [copy cedar])
  Agency { mia, jonas, jonas_id, alder, birch, cedar }
}

pub const from_german = Languages { source: :german, target: :english }
pub const into_french = Languages { source: :english, target: :french }

// Each sentence has an English name, and its translation a German one.
pub const red = "Close the red valve first."
pub const rot = "Zuerst das rote Ventil schließen."
pub const blue = "Close the blue valve first."
pub const blau = "Zuerst das blaue Ventil schließen."
pub const oil = "Check the oil level."
pub const oel = "Den Ölstand prüfen."
pub const gloves = "Wear safety gloves."
pub const handschuhe = "Schutzhandschuhe tragen."

pub const manual = """
  Wear safety gloves.
  Close the red valve first.
  Check the oil level.
  Wear safety gloves.
  close the red valve first!
  Close the red valve first.
  """

// Alder bars Cedar, and has the red pair.
pub fn agency_with_alders_red_pair() -> Agency {
  agency = agency_where_alder_bars_cedar()
  add_pair(agency.mia, agency.alder, red, rot)
  agency
}

// The same, where Birch has the pair about oil too.
pub fn agency_with_red_and_oil_pairs() -> Agency {
  agency = agency_with_alders_red_pair()
  add_pair(agency.mia, agency.birch, oil, oel)
  agency
}

// Gives Jonas a job, and returns its number.
pub fn Agency.give_job(
  self,
  client_id: Str,
  text: Str,
  languages: Languages = usual_languages,
) -> Int {
  number = add_job(@mia, client_id, text, languages: languages)
  assign_job(@mia, number, @jonas_id)
  number
}

// The translations that Jonas is shown beside a job's first sentence.
pub fn Agency.shown_targets(self, number: Int) -> List<Text> {
  look(@jonas, number)[0].closest.map(suggestion => suggestion.target)
}
