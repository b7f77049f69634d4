import ./lookup { Capacity }
import ./site_queue { SampleInterval }

pub type Age = u16 where it >= 1

pub data Options {
  // How many collections a string has to survive, unedited, before it may be compared.
  min_age: Age = 3,

  // The most work that one collection spends on comparing. A unit of work is a byte that's hashed
  // or compared, or a string that's taken from the queue.
  budget: Size = 32 << 20,

  // How many bodies the lookup table can list. Each entry takes 11 bytes.
  table_capacity: Capacity = 16_384,

  // A site that isn't yielding duplicates has about one string in this many examined.
  sample_every: SampleInterval = 32,
}
