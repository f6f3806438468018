// The book's examples, each chosen to end in a different way.
import ./problem { Problem }
import ./rules/job { Job, day, hour }
import ./rules/schedule { Schedule }

pub data Example { key title: Text, problem: Problem }

fn example(title: Str, a_name: Str, a: Job, b_name: Str, b: Job) -> Example {
  Example { title, problem: Problem { a_name, b_name, schedule: Schedule { a, b } } }
}

pub const all: List<Example> = [
  example("Quiet until dawn", "Backup", Job { interval: 90, length: 14, start: 0 }, "Report", Job {
    interval: 120,
    length: 10,
    start: 38,
  }),
  example("No room for both", "Sync", Job { interval: 60, length: 12, start: 0 }, "Billing", Job {
    interval: 45,
    length: 9,
    start: 35,
  }),
  example("A close shave", "Import", Job { interval: 60, length: 12, start: 0 }, "Reindex", Job {
    interval: 40,
    length: 8,
    start: 12,
  }),
  example("The slow drift", "Export", Job { interval: 60, length: 5, start: 0 }, "Cleanup", Job {
    interval: 61,
    length: 5,
    start: 10,
  }),
  example(
    "The fourth night",
    "Archive",
    Job { interval: day, length: 90, start: 2 * hour },
    "Vacuum",
    Job { interval: 10 * hour, length: 25, start: 5 * hour },
  ),
  example("Giving way", "Backup", Job { interval: day, length: 90, start: 2 * hour }, "Sync", Job {
    interval: 15,
    length: 2,
    start: 14,
  }),
]
