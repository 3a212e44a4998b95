// A made-up manuscript for a first visit, with phrases from the fable of the lion and the ox. Its
// four gatherings have one of each thing that can go wrong.
import ./manuscript { Manuscript }
import ./typed_list { read_list }

const typed: Str = embed "sample.tsv"

pub fn sample() -> Manuscript {
  Manuscript { title: "Kalila wa-Dimna (a made-up sample)", scans: read_list(typed).scans }
}
