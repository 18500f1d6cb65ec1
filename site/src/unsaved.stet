// Asks before work that isn't saved is left behind.
import browser
import router

// There's one for each thing on the screen that has something to lose.
var questions: List<Text> = []

// This never returns, so await it in a task that runs while there's something to lose.
pub fn guard(question: Text) {
  @questions.push(question)
  on_exit(() => {
    _ = @questions.remove(@questions.find(question) else panic("it was just added"))
  })

  await router.ask_before_leaving(question)
}

// The router asks at a link, but not when code moves.
pub fn jump(to: Href) {
  if router.url != "{to}" and @questions.last() is some(question) and not window.confirm(question) {
    return
  }

  router.push(to)
}
