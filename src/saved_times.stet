// When each person last took part, which only coordinators are shown. That's the later of their
// latest post and their latest other change, so an old forum's posts give its people their times.
part of state

spec fn State.took_part_at(self, user_id: Text, time: Moment) -> Bool {
  @last_changes.row(user_id) == time or @posted_at(user_id, time)
}

spec fn State.posted_at(self, user_id: Text, time: Moment) -> Bool {
  any place: (Int, Int) {
    @posts.row(place) is some(post) and post.author_id == user_id and post.written_at == time
  }
}

pub spec fn State.took_part_since(self, user_id: Text, time: Moment) -> Bool {
  @last_took_part(user_id) is some(last) and last >= time
}

pub spec fn State.has_times_of(self, was: State) -> Bool {
  every id: Text { @last_took_part(id) == was.last_took_part(id) }
}

pub fn State.last_took_part(self, user_id: Text) -> Moment? {
  claim if result is some(last) { @took_part_at(user_id, last) }
  claim every time: Moment {
    if @took_part_at(user_id, time) { result is some(last) and last >= time }
  }

  changed_at = @last_changes.get(user_id)
  posted_at = @last_posted(user_id) else return changed_at
  max(posted_at, changed_at else posted_at)
}

fn State.last_posted(self, user_id: Text) -> Moment? {
  claim if result is some(last) { @posted_at(user_id, last) }
  claim every time: Moment {
    if @posted_at(user_id, time) { result is some(last) and last >= time }
  }

  latest = @posts.all_by(it => it.written).under(user_id).reversed().limit(1).values()
  latest.first()?.written_at
}

// Never call this for a mark or a decision on an explanation, since the time would show who made
// it. The server's clock can be set back, so this keeps a time that's later.
pub fn State.record_change(edit self, user_id: Text, now: Moment) {
  @last_changes.put(user_id, max(now, @last_changes.get(user_id) else now))
}

// The rule about times, said of all the rows. rules.stet proves it of every change.
spec fn State.only_advances(self, before: State, actor_id: Text) -> Bool {
  for_posts = every place: (Int, Int) {
    match before.posts.row(place) {
      some(was) => @posts.row(place) is some(post)
        and post.author_id == was.author_id
        and post.written_at == was.written_at
      none => if @posts.row(place) is some(post) { post.author_id == actor_id }
    }
  }

  for_changes = every id: Text {
    (id == actor_id or @last_changes.row(id) == before.last_changes.row(id))
      and if before.last_changes.row(id) is some(was) {
        @last_changes.row(id) is some(time) and time >= was
      }
  }

  for_posts and for_changes
}

// So the time that a coordinator is shown never goes back, and nobody changes another's.
pub proof fn times_only_advance(before: State, after: State, actor_id: Text, id: Text) {
  require after.only_advances(before, actor_id)
  claim if before.last_took_part(id) is some(was) { after.took_part_since(id, was) }
  claim id == actor_id or after.last_took_part(id) == before.last_took_part(id)

  prove if before.last_posted(id) is some(was) { after.posted_at(id, was) }
  prove if id != actor_id and after.last_posted(id) is some(time) { before.posted_at(id, time) }
}
