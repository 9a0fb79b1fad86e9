// The game as the player meets it: one line in, and a few lines out.
import printf
import unicode
import ./archive { CopyId, Hand }
import ./changes { Change }
import ./command { Command, first_word }
import ./comparison { Side }
import ./desk { Desk }
import ./family
import ./forms
import ./gossip
import ./notebook { Notebook }
import ./page { Page, listed }
import ./refusal { Refusal }
import ./replacement
import ./sentence { Kind, word_count, wording }
import ./town { PersonId }
import ./world { World }

part game_writing, game_replacing, game_drafts, game_post, game_asking, game_notebook
part game_collecting, game_family, game_comparing, game_names

pub type Game {
  seed: Int,
  world: World,
  desk: Desk,
  aside: Desk? = none,  // The draft that `back` takes up.
  notebook: Notebook = Notebook.new(),
  variants: List<CopyId> = [],   // The copies that townspeople have lent.
  collected_on: Int? = none,     // The day that the last of those was lent.
  copy_in_view: CopyId? = none,  // The envelope or variant in view, if the draft isn't.
  pub readonly is_over: Bool = false,
}
  claim @desk.is_set_from(@world.archive.copies) and @desk.is_true_to(@world.player_diary)
  claim if @aside is some(aside) {
    aside.is_set_from(@world.archive.copies)
      and aside.is_true_to(@world.player_diary)
      and not aside.draft.is_empty()
      and not aside.is_asking()
  }

  // Nothing that the player types changes a copy that has been posted.
  claim every method {
    (old @world.archive.copies).is_prefix_of(@world.archive.copies)
  }

pub fn Game.new(seed: Int) -> Game {
  world = World.new(seed)
  Game { seed, world, desk: Desk.new(world.archive, none) }
}

pub fn Game.welcome(self) -> List<Text> {
  var page = Page.new()
  page.say("THE CHAIN LETTER RETURNS (seed {@seed})")
  page.gap()
  page.say("""
    {@world.town.name} has {@world.town.people.size} inhabitants, and every one of them is hoping
    for something. Write them a chain letter. If they copy it, and their friends copy that, then one
    day it will come back to you, though you may not recognize it.
    """)
  page.gap()
  page.say("Type `sample` for a ready-made letter, `forms` to build your own, or `help`.")
  page.lines
}

pub fn Game.respond(edit self, typed: Str) -> List<Text> {
  var page = Page.new()
  @act(tidied(typed), edit page) catch refused { page.say(refused.message) }
  @desk.ask(@world.player_diary, edit page)
  page.lines
}

// Leaves single spaces between the words, and nothing that's unsafe to print.
fn tidied(typed: Str) -> Text { printf.replace_control_chars(unicode.words(typed).join(" ")) }

fn Game.act(edit self, line: Str, edit page: Page) {
  // A refused line changes nothing: not the draft, the town, the dice or what's in view.
  claim if fails { identical(self, old self) }

  // Filling in a blank leaves alone the draft that's aside, how this one began, and the variants.
  claim if old @desk.is_asking() { identical(@aside, old @aside) }
  claim if old @desk.is_asking() { @desk.began_as == old @desk.began_as }
  claim if old @desk.is_asking() {
    @variants == old @variants and @collected_on == old @collected_on
  }

  if @desk.is_asking() {
    if line.equals_no_case_ascii("quit") { @quit(edit page) } else { @answer(line, edit page) }
  } else if not line.is_empty() {
    (verb, rest) = command.parse(line)
    @run(verb, rest, edit page)
  }
}

fn Game.run(edit self, verb: Command, rest: Str, edit page: Page) {
  proved require not @desk.is_asking()

  claim if fails { identical(self, old self) }

  // An untouched draft never costs the player unsent work.
  claim if (old @desk).is_untouched() and old @aside is some(work) and not work.is_untouched() {
    identical(@aside, old @aside) or identical(@desk, work)
  }

  // A draft is judged untouched by how it read when one of these left it.
  claim if succeeds and verb is :new | :sample | :revise | :send {
    @desk.began_as == wording(@desk.draft)
  } else if verb is not :back {
    @desk.began_as == old @desk.began_as
  }

  // Any other draft that's replaced is put aside whole, unless it's blank. Nothing else disturbs
  // one there.
  claim if succeeds
      and verb is :new | :sample | :revise | :back
      and not (old @desk.draft).is_empty()
      and (verb is :back
        or not (old @desk).is_untouched()
        or if old @aside is some(aside) { aside.is_untouched() }) {
    identical(@aside, some(old @desk))
  } else if succeeds and verb is :back {
    @aside is none
  } else {
    identical(@aside, old @aside)
  }

  // `back` takes up just what was put aside, whenever there is something.
  claim if verb is :back {
    if old @aside is some(aside) {
      succeeds and identical(@desk, aside) and @copy_in_view is none
    } else {
      fails
    }
  }

  // Going back changes nothing in the town, or in any posted copy.
  claim if verb is :new | :sample | :revise | :back { identical(@world, old @world) }

  // Nor does replacing a word.
  claim if verb is :replace { identical(@world, old @world) }

  // Nor does collecting, and only that changes the variants.
  claim if verb is :collect {
    identical(@world, old @world) and identical(@desk, old @desk)
  } else {
    @variants == old @variants and @collected_on == old @collected_on
  }

  // These change nothing, not even what's in view.
  claim if verb is :family | :compare { identical(self, old self) }

  // The numbers on the screen are that copy's, so they'd pick the wrong sentence of the draft.
  if verb.acts_on_draft() and @copy_in_view is not none {
    fail Refusal { message: "Type `revise` to work on this copy, or `draft` to go back to yours." }
  }

  match verb {
    :sample => @start_sample(edit page)
    :new => @start_blank(edit page)
    :forms => list_forms(rest, edit page)
    :add => @add(rest, edit page)
    :edit => @reword(rest, edit page)
    :replace => @replace_word(rest, edit page)
    :cut => @cut(rest, edit page)
    :move => @move(rest, edit page)
    :draft => @show_draft(edit page)
    :back => @go_back(edit page)
    :send => @send(rest, edit page)
    :wait => @wait(rest, edit page)
    :mailbox => @list_mail(edit page)
    :read => @read(rest, edit page)
    :who => @who(rest, edit page)
    :history => @history(edit page)
    :revise => @revise(rest, edit page)
    :collect => @collect_variant(rest, edit page)
    :family => @show_family(edit page)
    :compare => @compare(rest, edit page)
    :notebook => @show_notebook(edit page)
    :news => gossip.news(@world, edit page)
    :town => gossip.directory(@world, edit page)
    :visit => gossip.visit(@world, @person_named(rest), edit page)
    :help => command.help(edit page)
    :quit => @quit(edit page)
  }
}

fn Game.quit(edit self, edit page: Page) {
  @desk.cancel()
  @is_over = true
  page.say("You have broken the chain. Nothing happens, so far.")
}
