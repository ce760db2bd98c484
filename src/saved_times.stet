// When each person last took part, which only coordinators are shown. That's the later of their
// latest post and their latest other change, so an old forum's posts give its people their times.
part of state

pub fn State.last_took_part(self, user_id: Text) -> Moment? {
  changed_at = @last_changes.get(user_id)
  posted_at = @last_posted(user_id) else return changed_at
  max(posted_at, changed_at else posted_at)
}

fn State.last_posted(self, user_id: Text) -> Moment? {
  latest = @posts.all_by(it => it.written).under(user_id).reversed().limit(1).values()
  latest.first()?.written_at
}

// Never call this for a mark or a decision on an explanation, since the time would show who made
// it. The server's clock can be set back, so this keeps a time that's later.
pub fn State.record_change(edit self, user_id: Text, now: Moment) {
  @last_changes.put(user_id, max(now, @last_changes.get(user_id) else now))
}
