// Addresses that keep the screen reader which is being checked. A visitor's is only in the address.
import ../../share/software { Software }

pub fn home(using: Software?) -> Href {
  if using is some(software) { "/?using={software.name}" } else { "/" }
}

pub fn store(id: Str, using: Software?) -> Href {
  if using is some(software) { "/stores/{id}?using={software.name}" } else { "/stores/{id}" }
}

pub fn store_reports(id: Str, using: Software?) -> Href {
  if using is some(software) {
    "/stores/{id}/reports?using={software.name}"
  } else {
    "/stores/{id}/reports"
  }
}
