// Giving out a course's code, and joining with it.
import browser { window }
import icons { Icon }
import router
import widgets/dialog
import widgets/toasts
import ../../src/enrolling
import ./layout { BackLink, Shell }

view JoinScreen(code: Text) at "/join/{code}" in Shell {
  live invitation = await Server.enrolling.invitation(code)

  <title>"Join {@invitation.details.title}"</title>
  <BackLink href="/">"Your courses"</BackLink>
  <div class="stack short-form">
    <hgroup class="chalkboard">
      <h1>{@invitation.details.title}</h1>
      <p>{@invitation.details.term}</p>
    </hgroup>
    <p>
      "To pass, you'll need credit for {@invitation.details.pass_percent}% of the term's problems. "
      "The tutor, {@invitation.tutor_name}, will see your name, your email address and your ticks. "
      "Other students won't."
    </p>
    <div>
      <button
        class="primary"
        on.click={
          id = await Server.enrolling.join(code)
          router.replace("/courses/{id}")
        }
      >
        "Join this course"
      </button>
    </div>
  </div>
}

pub view CodeForm() {
  var code = ""

  <form
    class="row"
    on.submit={
      // This asks first, so that a mistyped code is refused here, where it can be corrected.
      _ = await Server.enrolling.invitation(@code)
      router.push("/join/{@code.trim()}")
    }
  >
    <input
      aria-label="Course code"
      placeholder="Course code"
      autocomplete="off"
      value={edit @code}
      required
    />
    <button class="primary">"Join"</button>
  </form>
}

pub view CodeBoard(course_id: Text, code: Text) {
  fn copy_link() {
    link = "{window.location.origin}/join/{code}"
    if await Clipboard.write(link) {
      toasts.show("Copied the link.", kind: :success)
    } else {
      toasts.show("This browser wouldn't copy it. The link is {link}", duration: 0s)
    }
  }

  fn replace_code() {
    detail = "The old code and its link will stop working. Those who have joined will stay."
    if await dialog.confirm("Replace the code?", detail: detail, accept: "Replace it") {
      await Server.enrolling.replace_code(course_id)
    }
  }

  <div class="chalkboard row">
    <div>
      <p>"Students join with this code"</p>
      <strong class="join-code">{code}</strong>
    </div>
    <div class="row end">
      <button on.click={await copy_link()}><Icon name={icons.link}/>"Copy link"</button>
      <button on.click={await replace_code()}>"New code"</button>
    </div>
  </div>
}
