// Works out how many more runs a team will score before its third out, if nothing else stops it.
import ./habits { Habits }
import ./plays { Diamond }

// A longer rally counts as this long. At ordinary rates, it comes less than once in a billion
// innings.
pub const longest = 60

pub type Rallies { by_diamond: Map<Diamond, List<F64>> }
  claim every diamond: Diamond { @by_diamond.has(diamond) }

// Returns the chance of exactly 0 more runs, of exactly 1, and so on up to `longest`.
pub fn Rallies.chances(self, diamond: Diamond) -> [F64] {
  @by_diamond.get(diamond) else panic("every diamond has been worked out")
}

pub fn Rallies.new(habits: Habits) -> Rallies {
  diamonds = plays.all_diamonds()
  prove every diamond: Diamond {
    diamonds[8 * diamond.outs + diamond.bases] == diamond and diamonds.has(diamond)
  }

  var rallies = Rallies { by_diamond: Map.of(diamonds, diamond => (diamond, List<F64>())) }

  // A play scores, or else leads to a later diamond. So in this order, all that follows is known.
  for runs in 0..longest {
    // No diamond loses its list. The prover finds this by itself, but only after a long search.
    invariant every diamond: Diamond { rallies.by_diamond.has(diamond) }

    for diamond in reverse diamonds {
      // The same holds within each pass.
      invariant every known: Diamond { rallies.by_diamond.has(known) }

      var total = 0.0
      for move, chance in habits.next_moves(diamond) {
        if diamond.is_ended_by(move) {
          if move.runs == runs { total += chance }
        } else if move.runs <= runs {
          total += chance * rallies.chances(diamond.after(move))[runs - move.runs]
        }
      }

      rallies.by_diamond.get_or_insert(diamond, []).push(total)
    }
  }

  // Rounding can take the sum a hair past 1.
  for _, edit chances in rallies.by_diamond { chances.push(max(1.0 - chances.sum(), 0.0)) }
  rallies
}
