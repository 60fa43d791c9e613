// The first screen, which lists the mine's surveys.
import icons { Icon }
import router
import ../../src/account { Me }
import ../../src/example
import ../../src/surveys { Summary }
import ./forms { Field, FormDialog }
import ./layout { Shell }
import ./verdict { Verdict }

view SurveysScreen() at "/" in Shell {
  live me = await Server.account.me()

  <title>"Surveys"</title>
  <main class="flow">
    if @me.is_let_in {
      <SurveyList me={@me}/>
    } else {
      <div class="empty">
        <Icon name={icons.hard_hat}/>
        <h1>"You're not in a crew yet"</h1>
        <p>"Ask your chief surveyor to put you in one. The surveys will then appear here."</p>
      </div>
    }
  </main>
}

view SurveyList(me: Me) {
  live summaries = Server.surveys.list()
  var is_starting = false

  <header>
    <hgroup>
      <h1>"Surveys"</h1>
      if me.crew is some(crew) { <p>"You're in {crew}."</p> }
    </hgroup>
    if me.is_chief {
      <button class="primary" on.click={@is_starting = true}>
        <Icon name={icons.plus}/>"New survey"
      </button>
    }
  </header>
  if @summaries is some(summaries) {
    if summaries.is_empty() { <NoSurveys is_chief={me.is_chief}/> }
    <Cards summaries={summaries.filter(it => not it.is_locked)}/>
    if summaries.any(it => it.is_locked) {
      <section class="locked-surveys">
        <h2>"Locked"</h2>
        <Cards summaries={summaries.filter(it => it.is_locked)}/>
      </section>
    }
  }
  if @is_starting { <NewSurveyDialog on.close={@is_starting = false}/> }
}

view NoSurveys(is_chief: Bool) {
  <div class="empty">
    <Icon name={icons.waypoints}/>
    <h2>"No surveys yet"</h2>
    if is_chief {
      <p>"Start one from a marker whose height you know, or look round a made-up mine first."</p>
      <button
        on.click={
          id = await Server.example.load()
          router.push("/surveys/{id}")
        }
      >
        "Load the example"
      </button>
    } else {
      <p>"They'll appear here when a chief surveyor starts one."</p>
    }
  </div>
}

view Cards(summaries: [Summary]) {
  <div class="card-grid">
    for summary in summaries {
      totals = summary.totals
      <a class="card survey-card" href="/surveys/{summary.id}" aria-label={summary.name}>
        <h3>{summary.name}</h3>
        <p class="status {Verdict(totals).tone()}">{verdict.headline(totals)}</p>
        <div class="shares" aria-hidden="true">
          <span class="checked" style.flex-grow={totals.checked}></span>
          <span class="suspect" style.flex-grow={totals.suspects}></span>
          <span style.flex-grow={totals.unchecked}></span>
        </div>
        <dl class="figures">
          <div><dt>"Heights"</dt><dd>"{totals.heights} of {totals.markers}"</dd></div>
          <div>
            <dt>"Checked"</dt>
            <dd>
              "{totals.checked.with_commas()} of {(totals.readings - totals.set_aside).with_commas()}"
            </dd>
          </div>
          <div><dt>"Suspects"</dt><dd>{totals.suspects.with_commas()}</dd></div>
        </dl>
      </a>
    }
  </div>
}

view NewSurveyDialog(on.close) {
  <FormDialog title="New survey" on.close={on.close()}>
    <form
      on.submit={
        id = await Server.surveys.create(form)
        router.push("/surveys/{id}/markers")
      }
    >
      <Field label="Name" name="name" placeholder="North ramp, spring" required autofocus/>
      <div class="pair">
        <Field label="Known marker" name="known_marker" placeholder="BM 1" required/>
        <Field label="Known height (m)" name="known_height" placeholder="412.350" required/>
      </div>
      <Field
        label="Allowed error (mm)"
        hint="Any loop may be out by this much, up or down."
        name="allowed_error"
        inputmode="numeric"
        required
      />
      <Field
        label="Rate (mm per √km)"
        hint="This allows a long loop more. Each reading then needs a distance."
        name="rate"
        inputmode="numeric"
        placeholder="Optional"
      />
      <forms.Buttons submit="Start survey" on.cancel={on.close()}/>
    </form>
  </FormDialog>
}
