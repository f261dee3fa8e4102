// Each kind of car from above, at the origin and facing east. All keep within the box that
// geometry.stet gives a car.
import ./vehicle { Vehicle }

pub view CarShape(vehicle: Vehicle) {
  match vehicle {
    :taxi => {
      <rect class="body" x="-0.38" y="-0.23" width="0.76" height="0.46" rx="0.14"/>
      <path class="glass" d="M.08 -.16L.21 -.19V.19L.08 .16ZM-.19 -.16L-.28 -.18V.18L-.19 .16Z"/>
      <rect class="trim" x="-0.1" y="-0.1" width="0.09" height="0.2"/>
    }
    :coupe => {
      <rect class="body" x="-0.4" y="-0.22" width="0.8" height="0.44" rx="0.2"/>
      <ellipse class="glass" cx="-0.06" rx="0.2" ry="0.15"/>
      <rect class="trim" x="0.17" y="-0.035" width="0.21" height="0.07"/>
    }
    :scooter => {
      <rect class="body" x="-0.36" y="-0.11" width="0.72" height="0.22" rx="0.11"/>
      <rect class="body" x="0.14" y="-0.22" width="0.08" height="0.44" rx="0.04"/>
      <circle class="trim" cx="-0.07" r="0.14"/>
    }
    :van => {
      <rect class="body" x="-0.39" y="-0.24" width="0.78" height="0.48" rx="0.09"/>
      <path
        class="glass"
        d="M.16 -.18L.3 -.2V.2L.16 .18ZM-.3 -.12H.06V-.08H-.3ZM-.3 .08H.06V.12H-.3Z"
      />
    }
    :bus => {
      <rect class="body" x="-0.42" y="-0.26" width="0.84" height="0.52" rx="0.07"/>
      <path class="glass" d="M.29 -.21H.37V.21H.29ZM-.32 -.1H-.12V.1H-.32ZM-.02 -.1H.18V.1H-.02Z"/>
    }
    :truck => {
      <rect class="body" x="-0.42" y="-0.26" width="0.54" height="0.52" rx="0.03"/>
      <rect class="trim" x="0.16" y="-0.22" width="0.26" height="0.44" rx="0.07"/>
      <rect class="glass" x="0.28" y="-0.17" width="0.08" height="0.34"/>
    }
    :sweeper => {
      <circle class="trim" cx="0.27" cy="-0.13" r="0.13"/>
      <circle class="trim" cx="0.27" cy="0.13" r="0.13"/>
      <rect class="body" x="-0.38" y="-0.2" width="0.64" height="0.4" rx="0.1"/>
      <rect class="glass" x="0.08" y="-0.14" width="0.1" height="0.28"/>
    }
  }
}
