// What the tests of several modules share. The model uses none of it.
import random
import ./balance { Balanced }
import ./parse
import ./pipeline { Pipeline }

// Any open start is at its highest.
pub fn parsed(text: Str) -> Pipeline { parse.draft_from(text).highest }

pub fn solved(text: Str) -> Balanced { balance.solve(parsed(text)) }

pub fn pick(edit rng: random.Rng, choices: [Text]) -> Text { choices[rng.below(choices.size)] }
