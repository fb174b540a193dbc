// What a receipt holds. A change to any of these types, or to one inside them, needs a new version
// in envelope.stet.
import bytes { Bytes }
import ./configuration { Configuration }
import ./envelope
import ./order { Outline }
import ./refusal { Refusal }
import ./workers { Worker, WorkerCount }

pub type Kind = grouping | sort | merge

pub data Receipt is Bytes {
  kind: Kind,
  stage: Text,
  configuration: Configuration,
  seed: u64,
  worker: Worker,
  workers: WorkerCount,
  entered: Side,
  left: Side,
  output: Outline,
  runs: Map<Int, Outline>,
}

// The moduli are left out, since they follow from the plan.
pub data Side { count: i128, buckets: List<[u64; 4]> }

pub fn Receipt.write(self) -> List<u8> { envelope.wrap(bytes.encode(self)) }

pub fn Receipt.read(written: [u8]) -> Receipt fails Refusal {
  bytes.try_decode<Receipt>(envelope.unwrap(written)) else fail :damaged
}
