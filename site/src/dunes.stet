// The sun over a line of dunes, along the bottom of an element that has the class `sky`.
pub view Dunes() {
  <div class="sun"></div>
  <svg class="dunes" viewBox="0 0 1200 120" preserveAspectRatio="none" aria-hidden="true">
    <path fill="#c9682f" d="M0 84Q170 50 380 78T760 44Q880 4 1000 34T1200 20V120H0Z"/>
    <path fill="#9c4323" d="M0 70Q140 104 330 88T690 84Q860 40 1010 72T1200 66V120H0Z"/>
    <path fill="#692b1e" d="M0 108Q240 84 520 106T940 98Q1080 84 1200 104V120H0Z"/>
  </svg>
}
