part of editor

proof fn words_around(passage: Passage, track: Track) {
  require passage.is_applied_in(track) and passage.typed().size > 0

  spec all = passage.original.track.wordings()
  claim track.words()
    == words_of(all[..passage.from]) + passage.typed() + words_of(all[passage.to..])

  wording.words_add_up(all[..passage.from], passage.parts)
}

proof fn words_around_pair(all: [Wording], first: Int) {
  require 0 <= first and first + 1 < all.size
  claim words_of(all)
    == words_of(all[..first])
      + (all[first].words() + all[first + 1].words())
      + words_of(all[first + 2..])

  prove all == all[..first] + [all[first]] + [all[first + 1]] + all[first + 2..]
}
