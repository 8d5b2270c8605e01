// The safe patch and the balance point, drawn in notches. The board and the close-up share them.
import ../rules/patch { Patch }
import ../shown

// The strip that this turn's strap will take shows from under what will be left.
pub view PatchArea() {
  <PatchBox class="patch-going" patch={shown.game.patch()}/>
  <PatchBox class="patch-staying" patch={shown.game.next_patch()}/>
}

// This is a path because a patch can shrink to a line, and a flat <rect> isn't drawn at all.
pub view PatchBox(patch: Patch, ...path) {
  <path d="M{-patch.left} {-patch.wall}H{patch.right}V{patch.drop}H{-patch.left}Z" .../>
}

// The patch's outline is drawn again with the point, since pieces may be standing on it.
pub view BalanceMark(radius: F64) {
  <PatchBox class="patch-outline" patch={shown.game.patch()}/>
  <g class="balance-point" style.translate="{shown.balance.x}px {shown.balance.y}px">
    <g transform="scale({radius})">
      <circle r="1.3" fill="#fff"/>
      <circle r="1" fill="#fff" stroke="#2b2140" stroke-width="0.22"/>
      <path d="M0 0h1a1 1 0 0 1-1 1zh-1a1 1 0 0 1 1-1z" fill="#2b2140"/>
    </g>
  </g>
}
