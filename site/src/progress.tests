import ./lane { Direction }

test "after the last pot comes the first one that was skipped, if there is one" {
  var progress = Progress { fewest_moves: Map.of(levels.all, level => (level.id, 99)) }
  expect progress.next_level(0)?.id == "wrong-way-round"
  expect progress.next_level(9) is none
  _ = progress.fewest_moves.swap_remove("the-cow")
  expect progress.next_level(9)?.id == "the-cow"
}

// Random steps seldom finish a level, so `follow_route` takes some steps of its own route.
type Action = follow_route(u8) | move(u8, Direction) | undo | restart | switch_level

// Keeps each position, where Progress keeps steps and plays them again.
data History { games: List<Game>, best: Int? = none }

fn History.now(self) -> Game { @games[@games.size - 1] }

fn History.moves(self) -> Size { @games.size - 1 }

fn step_in_both(edit progress: Progress, edit history: History, level: Level, step: Step) {
  progress.add_step(level, step)
  var game = history.now()
  if game.step(step) is not none { return }
  history.games.push(game)
  if game.is_finished() and history.moves() < (history.best else Int.max_value()) {
    history.best = history.moves()
  }
}

test "saved games and bests agree with a plain history, through a save at each turn" (
  actions: List<Action>,
) {
  var progress = Progress {}, current = 0
  var histories = levels.all[..2].map(level => History { games: [level.start()] })
  for action in actions {
    level = levels.all[current]
    edit history = histories[current]
    match action {
      :follow_route(count) => for _ in 0..count % 9 {
        step = level.route.get(history.moves()) else break
        step_in_both(edit progress, edit history, level, step)
      }
      :move(who, direction) => {
        team = history.now().team
        step = Step { person: team[who % team.size].person, direction }
        step_in_both(edit progress, edit history, level, step)
      }
      :undo | :restart => {
        kept = if action is :undo { max(history.moves() - 1, 0) } else { 0 }
        is_rewound = progress.rewind(level, progress.attempt(level).route, kept)
        expect is_rewound
        history.games.truncate(kept + 1)
      }
      :switch_level => current = 1 - current
    }

    progress = json.decode<Progress>(json.encode(progress))
    for i, expected in histories {
      attempt = progress.attempt(levels.all[i])
      expect attempt.game == expected.now() and attempt.route.size == expected.moves()
      expect progress.fewest_moves.get(levels.all[i].id) == expected.best
    }
  }
}
