// Runs the search in a worker if one can be had, so that the platform keeps swinging meanwhile.
import worker
import ./seeds

const longest_download = 5s

// While this is true nothing waits for a worker. One that turns up after all is used from then on.
var has_download_failed = false

// Gives the search's answer, which is the same wherever it's worked out.
pub fn run<R: Owned + Copy>(search: pure fn() -> R uses nothing) -> R {
  fetch_worker()
  await until @has_download_failed or not fetch_worker.running
  if not @has_download_failed and await worker.run(search) is some(found) { return found }

  // The page does the search itself, and first draws and hears any presses.
  await sleep(50ms)
  search()
}

// The same, for a search that settles ties by a seed. A worker can't read the page's vars, so what
// the search is about is passed in.
pub fn about<T: Owned + Copy, R: Owned + Copy>(
  subject: T,
  search: pure fn(T, u32) -> R uses nothing,
) -> R {
  seed = seeds.fresh()
  await run(() => search(subject, seed))
}

// An empty job times the download apart from the search, which may take as long as it needs. Every
// search begins with one, since canceling a search ends its worker and the next is fetched afresh.
action fetch_worker() {
  skip if running

  @has_download_failed = await worker.run(() => true) is none
}

task give_up_on_download {
  run while fetch_worker.running

  await sleep(longest_download)
  @has_download_failed = true
}
