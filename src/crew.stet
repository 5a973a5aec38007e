// Shares out numbered pieces of work. A core that's slowed by other programs just takes fewer.
import parallel

data Agenda<W> { idle: List<W>, next: Int = 0 }
data Turn<W> { worker: W, from: Int, to: Int }

// Has one of the workers do `work` for each number in `0..count`, and returns them all. Which one
// gets a number varies from run to run, so only use what they come to together.
pub fn share<W: Owned>(take workers: List<W>, count: Int, work: pure fn(edit W, Int)) -> List<W> {
  size = workers.size
  finished = parallel.work_through(
    Agenda { idle: workers },
    at_once: size,
    next: (edit agenda) => {
      from = agenda.next
      if from >= count { return none }
      worker = try agenda.idle.pop()

      // Turns get shorter, so that the workers all finish at about the same time.
      agenda.next += (count - from).ceil_div(4 * size)
      Turn { worker, from, to: agenda.next }
    },
    run: (take turn) => {
      for number in turn.from..turn.to { work(edit turn.worker, number) }
      take turn.worker
    },
    finish: (edit agenda, take worker) => agenda.idle.insert(0, worker),
  )

  finished.idle
}

// A test runs one turn at a time. The workers go in rotation, so it still uses them all.
test "each number is done once, and the workers share them" (count: u8, more: u8) {
  size = 1 + Int(more) % 5
  finished = share(List.filled(size, List<Int>()), count, (edit done, number) => done.push(number))
  expect finished.flat_map(done => done).sorted() == List.filled_by(count, number => number)
  expect finished.count(done => not done.is_empty()) == min(size, count)
}
