// Tells the program that a balloon has been lost, or that its flight has ended.
part of tuner

// Returns the balloon whose notice is to be returned next.
inline fn Tuner.next_notice(self) -> Identity? {
  claim (result is none) == @has_told_all()

  // It's the oldest, with ties going to the lower identity.
  claim if result is some(id) {
    @pursuits.get(id)?.notice_age() is some(age) and every other, each in @pursuits {
      if each.notice_age() is some(theirs) { theirs < age or (theirs == age and id <= other) }
    }
  }

  if not @may_be_missing { return none }
  (_, id) = try @pursuits.filter_map((id, each) => (-(try each.notice_age()), id)).min()
  id
}

fn Tuner.announce(edit self, id: Identity) -> Heard {
  proved require @pursuits.get(id)?.notice_age() is not none
  claim result == :lost(id) or result == :ended(id)
  claim counts_at_most(0s, old @pursuits, @pursuits)
  claim every other: Identity {
    @track(other) == (old self).track(other)
      and @report(other)?.totals == (old self).report(other)?.totals
  }

  claim every other: Identity { is_news(result, other, (old self).told(other), @told(other)) }
  claim if result is :lost(_) {
    @followed(id) is some(lost) and lost.is_missing()
  } else {
    @report(id)?.state == :ended
  }

  claim (old self).idles_needlessly() or not @idles_needlessly()
  claim remembers_looks(old @looks, @looks, cleared: heard_or_ended(result))

  edit subject = @pursuits.get(id) else panic("it has a notice")
  if subject.has_unannounced_loss() {
    subject.announce_loss()
    @tune_ahead(after: :loss)
    return :lost(id)
  }

  @ended[id] = @release(id) else panic("it has a notice")
  @tune_ahead(after: :ending)
  :ended(id)
}
