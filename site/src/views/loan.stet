// Says whose cams are on the shaft, while they aren't the player's own.
import ../changeover
import ../workshop

pub view LoanNotice() {
  if workshop.lender is some(lender) {
    <div class="loan">
      <p>
        if lender == :friend {
          "These are a friend’s cams. "
        } else {
          "These are the toy maker’s cams. "
        }
        "Yours are put aside, and nothing is saved or won until you choose."
      </p>
      <button class="small" on.click={changeover.go_to(:own_cams)}>"Back to mine"</button>
      <button class="small" on.click={workshop.keep_borrowed()}>"Replace mine with these"</button>
    </div>
  }
}
