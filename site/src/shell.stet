// The frame around the screens that need an account.
import avatar { Avatar }
import icons { Icon }
import router
import ../../src/account
import ./layout { Layout }

pub view Shell(children: view()) in Layout {
  live me = await Server.account.me()

  // Other libraries' answers decide what this one may do, so every screen follows them.
  task live { await Server.follow_changes() }

  <div class="shell side">
    <header>
      <a class="brand" href="/"><Icon name={icons.library_big}/>"Last Copy"</a>
      <nav>
        <a href="/" aria-current={current("")}><Icon name={icons.gauge}/>"Overview"</a>
        if @me.library is not none {
          <a href="/questionnaire" aria-current={current("questionnaire")}>
            <Icon name={icons.clipboard_list}/>"Our answers"
          </a>
          <a href="/discards" aria-current={current("discards")}>
            <Icon name={icons.archive_x}/>"Our discards"
          </a>
        }
        if @me.is_coordinator {
          <a href="/shortfalls" aria-current={current("shortfalls")}>
            <Icon name={icons.hand_helping}/>"Whom to ask"
          </a>
        }
        <a href="/titles" aria-current={current("titles")}>
          <Icon name={icons.book_copy}/>"Titles"
        </a>
        <a href="/libraries" aria-current={current("libraries")}>
          <Icon name={icons.landmark}/>"Libraries"
        </a>
        if @me.is_coordinator {
          <a href="/people" aria-current={current("people")}><Icon name={icons.users}/>"People"</a>
        }
      </nav>
      <div class="row me">
        <a href="/account" aria-label="Your account">
          <Avatar name={@me.name}/>
          <span class="two-lines">
            <b>{@me.name}</b>
            <small>
              {@me.library else if @me.is_coordinator { "Consortium office" } else { "" }}
            </small>
          </span>
        </a>
        <button
          class="ghost icon"
          aria-label="Sign out"
          data-tip="Sign out"
          on.click={Server.sign_out("/")}
        >
          <Icon name={icons.log_out}/>
        </button>
      </div>
    </header>
    <main class="flow">children()</main>
  </div>
}

fn current(section: Str) -> Literal? {
  if (router.segments().first() else "") == section { "page" } else { none }
}
