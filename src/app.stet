// The app's state, and its rules for when a game is saved. This module draws nothing.
import ./game { Game }
import ./keeper { Keeping }
import ./saved_game { SavedGame }

pub type Page = help | street | confirming_quit

pub data App {
  game: Game,
  is_users_list: Bool = false,
  page: Page = :help,
  shows_hints: Bool = false,
  // How many rows of the help or the ending have been scrolled off the top.
  scrolled: Int = 0,
  keeping: Keeping = :not_kept,
  // She has just pressed s, so the bottom row says where the game went.
  has_asked_to_save: Bool = false,
  // A game that's carried on opens at a help that says so.
  is_carried_on: Bool = false,
}

pub fn App.of(take saved: SavedGame) -> App {
  App { game: saved.game, is_users_list: saved.is_users_list, shows_hints: saved.shows_hints }
}

pub fn App.to_save(self) -> SavedGame {
  SavedGame { game: @game, is_users_list: @is_users_list, shows_hints: @shows_hints }
}

// Every page opens at its top.
pub fn App.turn_to(edit self, page: Page) {
  @page = page
  @scrolled = 0
  @is_carried_on = false
}

fn App.save(edit self) { @keeping = keeper.save(@to_save()) }

// A kept game is saved whenever anything that a save holds has changed.
pub fn App.save_if_changed(edit self, before: SavedGame) {
  if @keeping is not :not_kept and saved_game.has_changed(before, @to_save()) { @save() }
}

// Only s comes here, so no other key moves a game to another file.
pub fn App.save_on_request(edit self) {
  @keeping = keeper.save_or_move(@to_save())
  @has_asked_to_save = true
}

// A game only counts as saved if its file still holds it, and saving again finds that out.
pub fn App.make_sure_of_save(edit self) {
  if @keeping is :saved(_) { @save() }
}

// This asks even if all is saved, since q is next to a.
pub fn App.ask_to_quit(edit self) {
  @make_sure_of_save()
  @turn_to(:confirming_quit)
}
