// Watches the real machine for a while, and describes it for the model.
import tasks
import ./groups { Catalog }
import ./machine { Job, Machine, Thread }
import ./sample { Sample }
import ./usage

pub type ObserveError = no_such_process(Int) | job_ended(Int) | interrupted

// `roots` are the process IDs of the jobs.
pub fn observe(roots: [Int], duration: Duration) -> Machine {
  before = Sample.read()
  for root in roots {
    if not before.is_running(root) { fail ObserveError.no_such_process(root) }
  }

  if tasks.sleep(duration) is not :woke { fail ObserveError.interrupted }

  after = Sample.read()
  var catalog = Catalog.open()
  threads = competing_threads(before, after, roots, edit catalog)
  jobs = List.filled_by(roots.size, position => {
    process = roots[position]
    if not threads.any(thread => thread.job == position) or not survived(before, after, process) {
      fail ObserveError.job_ended(process)
    }

    name = after.processes[process].stat.name
    Job { process, name, measured: usage.of_job(before, after, roots, position) }
  })

  Machine.new(usage.processors(before, after), jobs, catalog.groups, threads)
}

fn survived(before: Sample, after: Sample, process: Int) -> Bool {
  after.is_running(process)
    and after.processes[process].stat.started == before.processes[process].stat.started
}

// Returns all of the jobs' threads, and any others that wanted some time.
fn competing_threads(
  before: Sample,
  after: Sample,
  roots: [Int],
  edit catalog: Catalog,
) -> List<Thread> {
  // A session's file is that of the first process seen in it. A job's root is the best one, since
  // the others may soon end, or belong to another user.
  ids = after.threads.keys().sorted_by(id => {
    process = after.threads[id].process
    (not roots.has(process), after.job_of(process, roots) is none)
  })

  var threads = List<Thread>()
  for id in ids {
    reading = after.threads[id]
    job = after.job_of(reading.process, roots)
    want = usage.of_thread(before, id, reading).want
    if job is none and want == 0 { continue }

    within = catalog.locate(id, reading) else continue
    threads.push(Thread {
      ids: Frozen.of([id]),
      counts: Frozen.of([1]),
      job,
      groups: within,
      affinity: Frozen.of(reading.status.affinity),
      policy: reading.stat.policy,
      nice: reading.stat.nice,
      want,
    })
  }

  threads
}
