// The secretary's lists of everyone in the book.
import icons { Icon }
import widgets/tabs
import ../../src/cards
import ../../src/renewals
import ../../src/seasons
import ../../src/waiting
import ./book_tables { FormerTable, MembersTable, WaitingTable }
import ./card_forms { NewApplicantDialog, NewMemberDialog }
import ./layout { Shell }

type BookPart = members | waiting | former

view BookScreen(edit show: BookPart = :members) at "/book" in Shell {
  live calendar = await Server.seasons.current()
  live members = await Server.renewals.list()
  live line = await Server.waiting.list()
  live former = await Server.cards.former()
  var is_adding_member = false
  var is_adding_applicant = false

  <title>"The book"</title>
  <header>
    <h1>"The book"</h1>
    if @show is :members and @calendar.season?.is_first == true {
      <button class="primary" on.click={@is_adding_member = true}>
        <Icon name={icons.plus}/>"Copy in a member"
      </button>
    } else if @show is :waiting and @calendar.season is not none {
      <button class="primary" on.click={@is_adding_applicant = true}>
        <Icon name={icons.plus}/>"Add an applicant"
      </button>
    }
  </header>
  <tabs.Tabs
    id="parts"
    aria-label="Parts of the book"
    items={BookPart.all}
    selected={@show}
    on.select={@show = value}
  >
    view label(tab) {
      match tab {
        :members => "Members ({@members.size})"
        :waiting => "Waiting ({@line.size})"
        :former => "Former ({@former.size})"
      }
    }
  </tabs.Tabs>
  <tabs.Panel id="parts">
    match @show {
      :members => <MembersTable rows={@members}/>
      :waiting => <WaitingTable rows={@line}/>
      :former => <FormerTable rows={@former}/>
    }
  </tabs.Panel>
  if @is_adding_member { <NewMemberDialog on.close={@is_adding_member = false}/> }
  if @is_adding_applicant {
    <NewApplicantDialog today={@calendar.today} on.close={@is_adding_applicant = false}/>
  }
}
