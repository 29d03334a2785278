// The screen where any cells can be written, to find out what they say.
import ../state/free_sheet
import ./desk { SheetCount, SheetDesk }

pub view ReadBack() {
  <div class="read-back">
    <hgroup>
      <h2>"What do these cells say?"</h2>
      <p>"Chord the cells that are on your paper, or on hers. Contractions aren't read."</p>
    </hgroup>
    <SheetDesk sheet={free_sheet.sheet}><SheetCount sheet={free_sheet.sheet}/></SheetDesk>
  </div>
}
