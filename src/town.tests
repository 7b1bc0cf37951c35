// The scene that the tests of news, email and workarounds start from.
import server/scenarios { TestClient }
import ../share/findings { Remark }
import ./helpers { filed, follow, joined_as, listed_store, shopper }

// Quill Books' first barrier with NVDA is payment, by a report of Bo's, and Ann follows it.
pub data Town { ann: TestClient, bo: TestClient, cy: TestClient, quill: Text, bos_report: Text }

pub fn Town.new(workaround: Remark = "") -> Town {
  (ann, bo, quill) = (shopper("ann", :nvda), joined_as("Bo", "bo"), listed_store("Quill Books"))
  bos_report = filed(bo, quill, :nvda, "easy easy easy impossible", workaround)
  follow(ann, quill)
  Town { ann, bo, cy: shopper("cy", :nvda), quill, bos_report }
}

pub fn town_with_workaround() -> Town { Town(workaround: "Ring 555 0100") }

// How Ann is given that.
pub const bos_workaround =
  "Workaround for payment, from someone called Bo on March 1, 2027: Ring 555 0100"

// Ann follows a store that's passable with NVDA only by her own report. This returns its id too.
pub fn passable_by_ann() -> (Town, Text) {
  town = Town()
  (town, filed(town.ann, town.quill, :nvda, "easy easy easy easy"))
}
