// The instructor's Teams tab, which depends on how far the class has got.
import ../../share/sizes { Sizes }
import ../../src/board { Board }
import ./draft_panel { DraftPanel }
import ./first_draft { FirstDraft }
import ./published_panel { PublishedPanel }
import ./revision_banner { RevisionBanner }

pub view TeamsPanel(id: Str, shown: Board, sizes: Sizes, is_being_revised: Bool) {
  if shown.lineup is some(lineup) and lineup.status is :published {
    <PublishedPanel id={id} lineup={lineup} changes={shown.changes}/>
  } else if shown.lineup is some(lineup) {
    if shown.still_up is some(published) { <RevisionBanner id={id} published={published}/> }
    <DraftPanel
      id={id}
      shown={shown}
      lineup={lineup}
      sizes={sizes}
      is_being_revised={is_being_revised}
    />
  } else {
    <FirstDraft id={id} obstacle={shown.obstacle}/>
  }
}
