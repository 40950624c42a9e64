// A queue whose items can also be removed from the middle. That takes time only for the distance
// from the last such removal, so a pass along the queue is quick however much it leaves behind.

// The last removal was between `front` and `back`.
pub type GapQueue<T> { front: Deque<T>, back: Deque<T> }

pub fn GapQueue.new<T>() -> GapQueue<T> {
  claim result.items().is_empty()

  GapQueue { front: Deque(), back: Deque() }
}

pub spec fn GapQueue.items<T>(self) -> [T] { @front.items() + @back.items() }

pub fn GapQueue.size<T>(self) -> Int {
  claim result == @items().size

  @front.size + @back.size
}

pub fn GapQueue.get<T>(self, place: Size) -> edit T? {
  if place < @front.size { @front.get(place) } else { @back.get(place - @front.size) }
}

pub fn GapQueue.push_back<T>(edit self, take item: T) {
  claim identical(@items(), old @items() + [old item])

  @back.push_back(item)
}

pub fn GapQueue.push_front<T>(edit self, take item: T) {
  claim identical(@items(), [old item] + old @items())

  if @front.is_empty() { @back.push_front(item) } else { @front.push_front(item) }
}

// Removing the first item is always quick.
pub fn GapQueue.remove<T>(edit self, place: Size) -> ignorable T {
  claim place < old @items().size and identical(result, (old @items())[place])
  claim identical(@items(), (old @items())[..place] + (old @items())[place + 1..])

  if place == 0 and @front.pop_front() is some(first) { return first }
  while @front.size > place and @front.pop_back() is some(item) {
    invariant identical(@items(), old @items())

    @back.push_front(item)
  }

  while @front.size < place and @back.pop_front() is some(item) {
    invariant identical(@items(), old @items()) and @front.size <= place

    @front.push_back(item)
  }

  @back.pop_front() else panic("only an item that's there is removed")
}

pub fn GapQueue.retain<T>(edit self, keep: fn(T) -> Bool) {
  @front.retain(keep)
  @back.retain(keep)
}

pub fn GapQueue.shrink_to_fit<T>(edit self) {
  claim identical(@items(), old @items())

  @front.shrink_to_fit()
  @back.shrink_to_fit()
}
