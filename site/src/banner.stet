// A heading over a drawing of the sea at sunrise.

pub view Banner(children: view()) {
  <div class="banner">
    <div class="sun"></div>
    <svg viewBox="0 0 800 80" preserveAspectRatio="none" aria-hidden="true">
      <path class="far" d="M0 26Q100 4 200 24T400 22T600 20T800 18V80H0Z"/>
      <path class="middle" d="M0 38Q80 58 180 42T380 44T600 40T800 46V80H0Z"/>
      <path class="near" d="M0 66Q120 46 240 64T480 62T720 62T800 60V80H0Z"/>
    </svg>
    <div class="words">children()</div>
  </div>
}
