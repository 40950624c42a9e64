type Step = push_back | push_front | remove(place: u8) | keep_even

test "it agrees with a list" (steps: List<Step>) {
  var queue = GapQueue.new<Int>(), plain = List<Int>()
  for i, step in steps {
    match step {
      :push_back => {
        queue.push_back(i)
        plain.push(i)
      }
      :push_front => {
        queue.push_front(i)
        plain.insert(0, i)
      }
      :remove(place) => if not plain.is_empty() {
        expect queue.remove(place % plain.size) == plain.remove(place % plain.size)
      }
      :keep_even => {
        queue.retain(item => item % 2 == 0)
        plain.retain(item => item % 2 == 0)
      }
    }

    expect queue.size() == plain.size and queue.get(plain.size) is none
    for place, item in plain { expect queue.get(place) == item }
  }
}
