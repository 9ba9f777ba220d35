// The forms that register an itinerary and edit one.
import drafts
import editing { Draft }
import router
import widgets/toasts
import ../../share/plan { Plan }
import ../../src/account
import ../../src/itineraries
import ../../src/setup
import ./layout { Shell }
import ./planner { Planner }
import ./route_screen { NotSetUp }

view NewItinerary() at "/itineraries/new" in Shell {
  live current = await Server.setup.current()
  live today = await Server.setup.today()
  live is_manager = await Server.account.is_manager()
  var draft = Draft<Plan>.blank().preset((edit new) => {
    new.first_night.set(@today)
    new.nights.set([none])
  })

  <title>"Plan a visit"</title>
  <h1>"Plan a visit"</h1>
  if @current is some(mountain) {
    <form
      class="full-width"
      edits={edit @draft}
      key={1}
      on.submit={
        id = await Server.itineraries.register(form)
        toasts.show("Your itinerary is registered.", kind: :success)
        router.replace("/itineraries/{id}")
      }
    >
      <drafts.Autosave name="new itinerary"/>
      <Planner
        draft={edit @draft}
        saved={none}
        check_ins={[]}
        mountain={mountain}
        today={@today}
        on.cancel={router.return_to("/itineraries")}
      />
    </form>
  } else {
    <NotSetUp is_manager={@is_manager}/>
  }
}

view EditItinerary(id: Text) at "/itineraries/{id}/edit" in Shell {
  live itinerary = await Server.itineraries.to_edit(id)
  live today = await Server.setup.today()
  var draft = Draft.of(@itinerary.plan)

  <title>"Edit your itinerary"</title>
  <h1>"Edit your itinerary"</h1>
  <form
    class="full-width"
    edits={edit @draft}
    key={id}
    on.submit={
      await Server.itineraries.update(id, form)
      router.return_to("/itineraries/{id}")
    }
  >
    <drafts.Autosave name="itinerary"/>
    <Planner
      draft={edit @draft}
      saved={@itinerary.plan}
      check_ins={@itinerary.check_ins}
      mountain={@itinerary.mountain}
      today={@today}
      on.cancel={router.return_to("/itineraries/{id}")}
    >
      if @itinerary.status is :approved {
        <p class="alert warning">"This itinerary is approved. Saving any change removes that."</p>
      }
    </Planner>
  </form>
}
