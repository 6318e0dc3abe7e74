// The small agency that many scenes start from.
import server/scenarios { TestClient }
import ./account { signed_in }
import ./assignments { assign_job }
import ./clients { add_private_client, add_sharing_client }
import ./jobs { add_job }
import ./people { invited }
import ./work { look }

// Mia is the manager, and Jonas is a freelancer. Alder shares with everyone but Birch, Birch shares
// nothing, and Cedar shares with everyone.
pub data Agency {
  mia: TestClient,
  jonas: TestClient,
  jonas_id: Text,
  alder: Text,
  birch: Text,
  cedar: Text,
}

pub fn open_agency() -> Agency {
  (mia, (jonas, jonas_id)) = (signed_in("admin"), invited("jonas"))
  birch = add_private_client(mia, "Birch")
  alder = add_sharing_client(mia, "Alder", except: [copy birch])
  Agency { jonas, jonas_id, alder, birch, cedar: add_sharing_client(mia, "Cedar"), mia }
}

// Gives Jonas a job, and returns its number.
pub fn Agency.give_job(self, client_id: Str, text: Str) -> Int {
  number = add_job(@mia, client_id, text)
  assign_job(@mia, number, @jonas_id)
  number
}

// The translations that Jonas is shown beside a job's first sentence.
pub fn Agency.shown_targets(self, number: Int) -> List<Text> {
  look(@jonas, number)[0].closest.map(suggestion => suggestion.target)
}
