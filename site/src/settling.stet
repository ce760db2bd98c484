// When a list changes, another row's button may move under a finger that's about to tap.

const settling_time = 2s

// `shown` has to have all that can move a row. A list is ready when it first appears.
//
// Its buttons say `aria-disabled` and test this themselves, since `disabled` would take away the
// keyboard's focus whenever someone else changed the list.
pub helper settling<T: Owned + Copy + Equal>(shown: T) {
  var settled: T? = shown

  // This turns false in the same draw that moves the rows, without waiting for the task.
  pub live is_ready = @settled == shown

  task settle {
    restart on shown

    if @settled == shown { return }
    @settled = none  // A change that's undone has moved the rows twice.
    await sleep(settling_time)
    @settled = shown
  }
}
