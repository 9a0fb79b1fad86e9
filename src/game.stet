// The game as the player meets it: one line in, and a few lines out.
import printf
import unicode
import ./archive { CopyId, Hand }
import ./changes { Change }
import ./command { Command, first_word }
import ./comparison { Side }
import ./desk { Desk }
import ./family
import ./forms
import ./gossip
import ./notebook { Notebook }
import ./page { Page, listed }
import ./refusal { Refusal }
import ./replacement
import ./sentence { Kind, contains_id, word_count, wording }
import ./town { PersonId }
import ./world { World }

part game_writing, game_replacing, game_drafts, game_post, game_asking, game_notebook
part game_collecting, game_family, game_comparing, game_names

pub type Game {
  seed: Int,
  world: World,
  desk: Desk,
  aside: Desk? = none,  // The draft that `back` takes up.
  notebook: Notebook = Notebook.new(),
  variants: List<CopyId> = [],   // The copies that townspeople have lent.
  collected_on: Int? = none,     // The day that the last of those was lent.
  copy_in_view: CopyId? = none,  // The envelope or variant in view, if the draft isn't.
  pub readonly is_over: Bool = false,
}
  claim @desk.is_set_from(@world.archive.copies) and @desk.is_true_to(@world.player_diary)
  claim if @aside is some(aside) {
    aside.is_set_from(@world.archive.copies)
      and aside.is_true_to(@world.player_diary)
      and not aside.draft.is_empty()
      and not aside.is_asking()
  }

  // Nothing that the player types changes a copy that has been posted.
  claim every method {
    (old @world.archive.copies).is_prefix_of(@world.archive.copies)
  }

pub fn Game.new(seed: Int) -> Game {
  world = World.new(seed)
  Game { seed, world, desk: Desk.new(world.archive, none) }
}

pub fn Game.welcome(self) -> List<Text> {
  var page = Page.new()
  page.say("THE CHAIN LETTER RETURNS (seed {@seed})")
  page.gap()
  page.say("""
    {@world.town.name} has {@world.town.people.size} inhabitants, and every one of them is hoping
    for something. Write them a chain letter. If they copy it, and their friends copy that, then one
    day it will come back to you, though you may not recognize it.
    """)
  page.gap()
  page.say("Type `sample` for a ready-made letter, `forms` to build your own, or `help`.")
  page.lines
}

pub fn Game.respond(edit self, typed: Str) -> List<Text> {
  var page = Page.new()
  @act(tidied(typed), edit page) catch refused { page.say(refused.message) }
  @desk.ask(@world.player_diary, edit page)
  page.lines
}

// Leaves single spaces between the words, and nothing that's unsafe to print.
fn tidied(typed: Str) -> Text { printf.replace_control_chars(unicode.words(typed).join(" ")) }

fn Game.act(edit self, line: Str, edit page: Page) {
  // A refused line changes nothing: not the draft, the town, the dice or what's in view.
  claim if fails { identical(self, old self) }

  // An answer can only fill in the draft and show it, or quit. How the draft began stays the same.
  claim if old @desk.is_asking() {
    identical(self, Game {
      ..old self,
      desk: @desk,
      copy_in_view: @copy_in_view,
      is_over: @is_over,
    }) and @desk.began_as == old @desk.began_as
  }

  if @desk.is_asking() {
    if line.equals_no_case_ascii("quit") { @quit(edit page) } else { @answer(line, edit page) }
  } else if not line.is_empty() {
    (verb, rest) = command.parse(line)
    @run(verb, rest, edit page)
  }
}

fn Game.run(edit self, verb: Command, rest: Str, edit page: Page) {
  proved require not @desk.is_asking()

  claim if fails { identical(self, old self) }
  claim changes_only_what_it_may(verb, old self, self)
  claim if succeeds { follows_the_rule_for_drafts(verb, old self, self) }

  // A draft that's aside can always be had back, and an untouched one never costs unsent work.
  claim if verb is :back and old @aside is not none { succeeds }
  claim if (old @desk).is_untouched() and old @aside is some(work) and not work.is_untouched() {
    identical(@aside, old @aside) or identical(@desk, work)
  }

  // The numbers on the screen are that copy's, so they'd pick the wrong sentence of the draft.
  if verb.acts_on_draft() and @copy_in_view is not none {
    fail Refusal { message: "Type `revise` to work on this copy, or `draft` to go back to yours." }
  }

  match verb {
    :sample => @start_sample(edit page)
    :new => @start_blank(edit page)
    :forms => list_forms(rest, edit page)
    :add => @add(rest, edit page)
    :edit => @reword(rest, edit page)
    :replace => @replace_word(rest, edit page)
    :cut => @cut(rest, edit page)
    :move => @move(rest, edit page)
    :draft => @show_draft(edit page)
    :back => @go_back(edit page)
    :send => @send(rest, edit page)
    :wait => @wait(rest, edit page)
    :mailbox => @list_mail(edit page)
    :read => @read(rest, edit page)
    :who => @who(rest, edit page)
    :history => @history(edit page)
    :revise => @revise(rest, edit page)
    :collect => @collect_variant(rest, edit page)
    :family => @show_family(edit page)
    :compare => @compare(rest, edit page)
    :notebook => @show_notebook(edit page)
    :news => gossip.news(@world, edit page)
    :town => gossip.directory(@world, edit page)
    :visit => gossip.visit(@world, @person_named(rest), edit page)
    :help => command.help(edit page)
    :quit => @quit(edit page)
  }
}

// Each arm names all that its commands may change. The world holds the town, its dice and every
// posted copy, so only `send` and `wait` touch those.
spec fn changes_only_what_it_may(verb: Command, before: Game, after: Game) -> Bool {
  Game { world, desk, aside, notebook, variants, collected_on, copy_in_view, is_over, .. } = after
  identical(after, match verb {
    :add | :edit | :replace | :cut | :move => Game { ..before, desk }
    :new | :sample | :revise | :back => Game { ..before, desk, aside, copy_in_view }
    :draft => Game { ..before, copy_in_view }
    :send => Game { ..before, world, desk }
    :wait => Game { ..before, world }
    :read => Game { ..before, copy_in_view, notebook }
    :collect => Game { ..before, copy_in_view, notebook, variants, collected_on }
    :quit => Game { ..before, is_over }
    else => before
  })
}

fn Game.quit(edit self, edit page: Page) {
  @desk.cancel()
  @is_over = true
  page.say("You have broken the chain. Nothing happens, so far.")
}
