// When each person last took part, which only coordinators are shown.
part of state

pub fn State.last_took_part(self, user_id: Text) -> Moment? {
  latest = @posts.all_by(it => it.written).under(user_id).reversed().limit(1).values()
  latest.first()?.written_at
}
