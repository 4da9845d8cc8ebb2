// Handles one connection: it reads each line, runs its command, and sends the answer. A change is
// only confirmed once it's safely on disk.
import cores
import error
import net
import tasks
import server/account
import server/listener
import server/rate
import server/saved_state
import ./accounts
import ./commands { Command }
import ./desks { Desks, Label }
import ./headings
import ./limits { max_letter_size, max_wall_pages_at_once, max_wall_pages_per_second }
import ./names { Name }
import ./news
import ./pages
import ./posting
import ./refusal { Refusal }
import ./sheets { Ending, Sheet }
import ./state { State, database }

const max_line_size = max_letter_size + 1_000  // The rest is room for the command.

const wall_page_memory = 4 << 20  // The largest page is about 500 KB, and is built from copies.
const player_idle_timeout = 12h   // A player may stay just to hear the news.

const wall_pace = rate.Rate {
  name: "wall pages",
  n: max_wall_pages_per_second,
  burst: max_wall_pages_at_once,
}

pub const options: listener.Options = listener.Options {
  idle_timeout: 5m,
  shutdown_timeout: 4s,
  files_per_connection: 0,
  memory_per_connection: 64 << 10,  // A connection may hold a line and a sheet.
  limits: tasks.Limits { cpu: :per_slice(10s), memory: (8 << 20) + account.hash_memory_bytes },
}

// What a connection's next line is taken as.
type Place =
  | at_counter      // a command
  | writing(Sheet)  // a line of this letter
  | skipping        // a line of a letter whose heading was refused

type Session {
  player: Name? = none,
  news_heard: Int = 0,
  place: Place = :at_counter,
  has_sent_command: Bool = false,
  is_over: Bool = false,
}

fn Session.is_in_letter(self) -> Bool { @place is not :at_counter }

pub fn handle_connection(edit connection: listener.Connection) {
  // Nobody is signed in under a name unless they've just taken it, or given its password.
  claim before Session.sign_in(_, name) {
    (any accounts.join(_, login) returned _ { login.name == name })
      or any accounts.check_password(_, login) returned _ { login.name == name }
  }

  var session = Session {}
  send_page(edit connection, pages.greeting)
  while not session.is_over {
    line = session.next_line(edit connection) else continue
    answer = session.answer(edit connection, line) else continue
    send_page(edit connection, answer)
  }
}

// Passes on the news while it waits, and returns none if more came before a line did.
fn Session.next_line(edit self, edit connection: listener.Connection) -> List<u8>? {
  claim @player == old @player and @is_in_letter() == (old self).is_in_letter()

  // A guest gets no news, and a writer isn't interrupted by it.
  if @player is none or @is_in_letter() {
    connection.mark_idle()  // A shutdown doesn't wait for a connection that is between requests.
    return connection.read_line(max_line_size)
  }

  bulletin = @catch_up()
  if not bulletin.is_empty() { send_page(edit connection, bulletin) }
  heard = @news_heard
  watch = database.watch(state => state.latest_news > heard) catch _ {
    fail listener.EndReason.aborted
  }

  connection.idle_timeout = player_idle_timeout
  connection.mark_idle()
  connection.read_line_or(max_line_size, watch.key, () => watch.is_due())
}

fn Session.catch_up(edit self) -> Text {
  state = database.state()
  unheard = state.news_after(@news_heard)
  @news_heard = state.latest_news
  news.bulletin(unheard, @player else panic("only a player hears the news"))
}

// A blank line follows each page, and there's none inside one, so a client can tell where it ends.
fn send_page(edit connection: listener.Connection, page: Str) { connection.send("{page}\n\n") }

// Returns none for a line that needs no answer.
fn Session.answer(edit self, edit connection: listener.Connection, line: [u8]) -> Text? {
  claim @player == old @player or Session.sign_in(_, @player else "") called

  // No line runs as a command from a letter's heading to its end, whatever became of the heading.
  claim if succeeds and headings.is_heading(line) and not ends_letter(line) {
    @is_in_letter() or @is_over
  }

  claim if (old self).is_in_letter() { Session.run never called }
  claim if succeeds and (old self).is_in_letter() and not ends_letter(line) {
    @is_in_letter() and result is none
  }

  // Names are free, so whatever a line adds to the post office is rationed by its address.
  claim before saved_state.Database.change {
    any listener.Connection.source(_) returned source {
      any rate.spend(pace, key, count) returned true {
        key == "{source}" and count == 1 and pace.per == 1h and pace.n <= 1_000
      }
    }
  }

  if @is_in_letter() {
    @answer_in_letter(line, connection.source())
  } else {
    @answer_at_counter(edit connection, line)
  }
}

spec fn ends_letter(line: [u8]) -> Bool {
  line.trim() == "." or line.trim() == "/keep" or line.trim() == "/cancel"
}

// A change that certainly wasn't saved is refused. Of any other, the player can only be warned.
fn answer_unsaved(failure: error.Error) -> Text {
  Log.line("can't save a change: {failure}")
  if failure.had_no_effect() { fail Refusal.busy }
  "The post office can't tell whether that was saved. Look before you send it again."
}

// ## At the counter

fn Session.answer_at_counter(edit self, edit connection: listener.Connection, line: [u8]) -> Text? {
  if not headings.is_heading(line) {
    if line.trim().is_empty() { return none }
    return @answer_command(edit connection, line)
  }

  page = if headings.has_odd_character(line) {
    @refuse(:odd_heading)
  } else {
    @answer_command(edit connection, line)
  }

  if @is_in_letter() or @is_over { return page }
  @place = :skipping
  "{page}\n{pages.skipping}"
}

fn Session.answer_command(edit self, edit connection: listener.Connection, line: [u8]) -> Text {
  {
    command = commands.read_command(line)
    @has_sent_command = true
    @run(edit connection, command) catch error.Error(failure) { answer_unsaved(failure) }
  } catch Refusal(refusal) {
    @refuse(refusal)
  }
}

fn Session.refuse(edit self, refusal: Refusal) -> Text {
  // A client that opens with something else may be speaking another protocol, so its later lines
  // mustn't run as commands.
  is_stranger = refusal is :not_a_command | :unreadable and not @has_sent_command
  @is_over = is_stranger or refusal is :wrong_password
  ending = if @is_over { "\nThe counter closes. Connect again to carry on." } else { "" }
  "{pages.refused(refusal)}{ending}"
}

fn Session.run(edit self, edit connection: listener.Connection, command: Command) -> Text {
  // A post is made in the signed-in player's name, and is what the command asked for.
  claim before posting.first_reply(author, journey, text, _) {
    old @player == author
      and command is :first_reply(asked, typed)
      and journey == asked
      and text == typed
  }

  claim before posting.further_reply(author, number, text, _) {
    old @player == author
      and command is :further_reply(asked, typed)
      and number == asked
      and text == typed
  }

  claim before posting.letter(author, numbers, text, _) {
    old @player == author and command is :write(asked, typed) and numbers == asked and text == typed
  }

  claim before posting.send(author, label, _) { old @player == author and command == :send(label) }

  // A draft is only read or revised by its writer, and only burned when they ask for that.
  claim before Desks.draft(_, owner, _) { old @player == owner }
  claim before Desks.labels_in_use(_, owner) { old @player == owner }
  claim before Desks.is_full(_, owner) { old @player == owner }
  claim before State.burn_draft(_, owner, label) {
    old @player == owner and command == :burn(label)
  }

  // Sessions that keep reserving memory crowd out the rest, so each reservation is rationed.
  claim before listener.Connection.reserve_memory(_, _) { last rate.spend(_, _, _) returned true }

  match command {
    :help => pages.help
    :quit => {
      @is_over = true
      "Goodbye."
    }
    :join(login) => {
      accounts.join(connection.source(), login)
      @sign_in(login.name)
      "Welcome, {login.name}. {pages.invitation(database.state())}"
    }
    :login(login) => {
      accounts.check_password(connection.socket, login)
      @sign_in(login.name)
      "Welcome back, {login.name}. {pages.invitation(database.state())}"
    }
    :mine => pages.own_replies(database.state(), @author(), Clock.now())
    :read(number) => pages.letter(database.state(), number, Clock.now())
    :first_reply(journey, text) =>
      posting.first_reply(@author(), journey, text, connection.source())
    :further_reply(number, text) =>
      posting.further_reply(@author(), number, text, connection.source())
    :write(numbers, text) => posting.letter(@author(), numbers, text, connection.source())
    :start_sheet(numbers) => @start_sheet(numbers)
    :desk => read_desk(@author(), none)
    :show_draft(label) => read_desk(@author(), label)
    :revise(label, revision) => posting.revise(@author(), label, revision, connection.source())
    :send(label) => posting.send(@author(), label, connection.source())
    :burn(label) => posting.burn(@author(), label, connection.source())
    :letters(page) => pages.missing_letters(database.state(), page, Clock.now())
    :wall(page) => {
      wait_for_turn_at_wall(edit connection)
      connection.reserve_memory(wall_page_memory)
      pages.wall(database.state(), page)
    }
    :paradoxes(page) => pages.paradoxes(database.state(), page)
  }
}

// Judging five of the largest drafts takes a tenth of a second, and reading a desk isn't rationed,
// so other players are served meanwhile.
fn read_desk(owner: Name, label: Label?) -> Text {
  (state, now) = (database.state(), Clock.now())
  page = cores.compute(() => {
    if label is some(it) {
      pages.draft(state, owner, it, now)
    } else {
      pages.desk(state, owner, now)
    }
  })

  page else fail listener.EndReason.draining
}

// A reader is slowed and not refused, so a client can still page through the whole wall.
fn wait_for_turn_at_wall(edit connection: listener.Connection) {
  while not rate.spend(wall_pace, "{connection.source()}", 1) {
    connection.flush()
    if tasks.sleep(1s) is not :woke { fail listener.EndReason.draining }
  }
}

fn Session.sign_in(edit self, name: Name) {
  @player = name
  @news_heard = database.state().latest_news
}

fn Session.author(self) -> Name { @player else fail Refusal.signed_out }

// ## In a letter

// The letter is checked in full when it's sent. This only saves the player from writing in vain.
fn Session.start_sheet(edit self, numbers: [Int]) -> Text {
  author = @author()
  state = database.state()
  awaited = state.open_to(author, numbers, Clock.now())
  @place = :writing(Sheet(numbers))
  pages.blank_sheet(awaited, state.desks.is_full(author))
}

// Only the line that ends the letter is answered.
fn Session.answer_in_letter(edit self, line: [u8], source: u64) -> Text? {
  // It's the signed-in player's letter, for the numbers in its heading.
  claim before posting.letter_or_draft(author, numbers, _, _) {
    old @player == author and (old @place) is :writing(sheet) and numbers == sheet.numbers
  }

  claim before posting.keep(author, _, _) { old @player == author }

  ending = sheets.ending_in(line) else {
    if edit @place is :writing(sheet) { sheet.add_line(line) }
    return none
  }

  :writing(sheet) = replace(edit @place, :at_counter) else return "Nothing was sent."
  @end_sheet(sheet, ending, source) catch refusal { "{pages.refused(refusal)}\n{pages.not_kept}" }
}

// A letter that's kept as a draft has its answer, so this only fails if the letter is lost.
fn Session.end_sheet(self, sheet: Sheet, ending: Ending, source: u64) -> Text {
  {
    match ending {
      :send => posting.letter_or_draft(@author(), sheet.numbers, sheet.finish(), source)
      :keep => posting.keep(@author(), sheet, source)
      :cancel => "You tear the letter up."
    }
  } catch error.Error(failure) {
    answer_unsaved(failure)
  }
}

// ## Closing

// The listener calls this whenever a connection ends, unless handle_connection returned normally.
pub fn send_goodbye(socket: net.Conn, reason: listener.EndReason) {
  goodbye = match reason {
    :full => "The post office is full. Come back later."
    :draining => "The post office is closing. Your post is safe."
    :idle => "You've been quiet for a while, so the counter closes."
    :too_long => "That line is too long, so the counter closes."
    :stopped(_) | :closed | :aborted => return
  }

  _ = Net.write(socket, "{goodbye}\n\n")
}
