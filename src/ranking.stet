// The researchers' list of words to explain. Nothing here depends on who marked a word, or on how
// many did.
import fields
import text_search
import server/backend { User }
import ../share/direction { Showable }
import ../share/keys
import ../share/progress { Progress }
import ../share/words { Word }
import ./access
import ./explanations
import ./state { State }

// `uses` counts every use, and `post_count` the posts that those are in.
pub data Ranked { word: Word, spelling: Showable, uses: Size, post_count: Int, progress: Progress }

pub Ranked is fields.Fields

// `to_reword` has the explained words whose explanations use a word that has been blocked since.
pub data Worklist { unexplained: List<Ranked>, to_reword: List<Ranked> }

export query worklist(user: User, db: State) -> Worklist {
  claim fails == access.is_on_panel(user)
  claim if succeeds {
    every row in result.unexplained { db.is_blocked(row.word) }
  }

  claim if succeeds {
    every word: Word {
      if db.is_blocked(word) {
        any row in result.unexplained { row.word == word }
      }
    }
  }

  claim if succeeds {
    every i in 1..result.unexplained.size {
      are_in_order(result.unexplained[i - 1], result.unexplained[i])
    }
  }

  claim if succeeds { result.unexplained.all_distinct(row => row.word) }
  claim if succeeds {
    every row in result.unexplained {
      row.uses == db.uses_of(row.word) and row.post_count == db.post_count_of(row.word)
    }
  }

  _ = access.as_researcher(user)
  all = db.terms.all().keys().map(word => describe(db, word))
  Worklist {
    unexplained: most_used_first(all.filter(it => db.is_blocked(it.word))),
    to_reword: all
      .filter(it => not db.is_blocked(it.word) and it.progress.needs_researcher())
      .sorted_by(it => keys.alphabetical(it.word)),
  }
}

fn describe(db: State, word: Word) -> Ranked {
  Ranked {
    word,
    spelling: db.spelling_of(word),
    uses: db.uses_of(word),
    post_count: db.post_count_of(word),
    progress: explanations.progress_of(db, word),
  }
}

// This doesn't call `keys.alphabetical`, so that a slip there would fail the proof.
spec fn are_in_order(first: Ranked, second: Ranked) -> Bool {
  first.uses > second.uses
    or (first.uses == second.uses and text_search.fold(first.word) <= text_search.fold(second.word))
}

fn most_used_first(rows: [Ranked]) -> List<Ranked> {
  claim is_permutation(result, rows)
  claim every i in 1..result.size { are_in_order(result[i - 1], result[i]) }

  rows.sorted_by(row => (-row.uses, keys.alphabetical(row.word)))
}
