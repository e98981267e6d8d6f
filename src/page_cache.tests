import system { FakeDisk }
import ./page_file

with Fs, Disk, FileInfo, FileControl = FakeDisk.new()

type Step = append | append_more | set(u8, u8) | get(u8) | commit | abandon
type SmallCapacity = Int where 1 <= it <= 4

fn open(capacity: Capacity) -> PageCache {
  PageCache.new(page_file.open_model(:read_write), capacity)
}

// Takes steps from the front of the queue until one of them ends the change.
fn run_change(capacity: Capacity, edit steps: Deque<Step>, edit saved: List<u8>) {
  var cache = open(capacity), model = copy saved
  while steps.pop_front() is some(step) {
    match step {
      :append | :append_more => {
        expect cache.append() == model.size + 1
        model.push(0)
      }
      :set(pick, value) => if not model.is_empty() {
        index = Int(pick) % model.size
        cache.change(index + 1, (edit bytes) => { bytes[9] = value })
        model[index] = value
      }
      :get(pick) => if not model.is_empty() {
        index = Int(pick) % model.size
        expect cache.view(index + 1, bytes => bytes[9]) == model[index]
      }
      :commit => break
      :abandon => return
    }

    expect cache.frames.size <= capacity
  }

  cache.commit([])
  saved = model
}

test "a cache of any size acts like a list" (capacity: SmallCapacity, steps: List<Step>) {
  page_file.create("model", [])
  var saved = List<u8>(), queue = Deque<Step>()
  for step in steps { queue.push_back(step) }
  while not queue.is_empty() { run_change(capacity, edit queue, edit saved) }

  var cache = open(capacity)
  expect cache.page_count == saved.size + 1
  for index, value in saved { expect cache.view(index + 1, bytes => bytes[9]) == value }
}

test "a page that stays in use stays in memory" {
  page_file.create("model", [])
  var writer = open(4)
  for _ in 0..20 { _ = writer.append() }
  writer.commit([])

  var cache = open(4)
  for number in 2..=20 {
    _ = cache.view(number, bytes => bytes[0])
    _ = cache.view(1, bytes => bytes[0])
  }

  expect cache.pages_read <= 21
}
