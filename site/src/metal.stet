// A bare bowl on its cushion. It never changes, so it has a layer of its own that the browser
// paints once. The metal's colors come from style.css.
import ./bowls { Bowl }
import ./perspective { rim_x, rim_y, sag, view_box }

const outside =
  "M {-rim_x} 0 C {-rim_x - 5.0} 100 -92 163 0 163 C 92 163 {rim_x + 5.0} 100 {rim_x} 0 Z"

pub view Metal(bowl: Bowl) {
  <svg class="layer" viewBox={view_box} aria-hidden="true">
    <Paints bowl={bowl}/>
    <Cushion bowl={bowl}/>
    <path d={outside} fill="url(#outside-{Int(bowl)})" filter="url(#hammered-{Int(bowl)})"/>
    <path d={outside} fill="url(#underside-{Int(bowl)})"/>
    <g filter="url(#hammered-{Int(bowl)})">
      <ellipse rx={rim_x} ry={rim_y} fill="url(#inside-{Int(bowl)})"/>
      <g class="sheen" filter="url(#blur-{Int(bowl)})">
        <path d="M 8 22 L 70 -78 L 122 -38 Z"/>
        <path d="M -8 34 L -118 52 L -84 82 Z" opacity="0.55"/>
      </g>
    </g>
    for hundredths in [18, 47, 50, 78] {
      radius = F64(hundredths) / 100.0
      <ellipse
        class="groove"
        cy={sag * (1.0 - radius * radius)}
        rx={rim_x * radius}
        ry={rim_y * radius}
      />
    }
    <ellipse class="under-lip" cy="3" rx={rim_x - 2.0} ry={rim_y - 1.0}/>
    <ellipse class="lip" rx={rim_x} ry={rim_y} stroke="url(#lip-{Int(bowl)})"/>
    <ellipse class="lip-edge" cy="-1" rx={rim_x} ry={rim_y}/>
  </svg>
}

view Cushion(bowl: Bowl) {
  <ellipse cy="166" rx="142" ry="26" opacity="0.7" filter="url(#blur-{Int(bowl)})"/>
  <ellipse cy="138" rx="134" ry="50" fill="url(#silk-{Int(bowl)})"/>
  <ellipse class="piping" cy="133" rx="130" ry="44"/>
  <ellipse cy="128" rx="112" ry="40" opacity="0.8" filter="url(#blur-{Int(bowl)})"/>
}

// Each bowl needs gradients of its own, since they take their colors from where they're defined.
view Paints(bowl: Bowl) {
  <defs>
    <radialGradient id="inside-{Int(bowl)}" cx="0.54" cy="0.56" r="0.6">
      <stop offset="0" class="shade"/>
      <stop offset="0.38" class="body"/>
      <stop offset="0.66" class="shade"/>
      <stop offset="1" class="dark"/>
    </radialGradient>
    <linearGradient id="outside-{Int(bowl)}">
      <stop offset="0" class="dark"/>
      <stop offset="0.16" class="body"/>
      <stop offset="0.3" class="light"/>
      <stop offset="0.48" class="body"/>
      <stop offset="0.8" class="shade"/>
      <stop offset="1" class="dark"/>
    </linearGradient>
    <linearGradient id="underside-{Int(bowl)}" x2="0" y2="1">
      <stop offset="0.62" stop-opacity="0"/>
      <stop offset="1" stop-opacity="0.75"/>
    </linearGradient>
    <linearGradient id="lip-{Int(bowl)}" x2="1" y2="0.5">
      <stop offset="0" class="body"/>
      <stop offset="0.3" class="light"/>
      <stop offset="0.6" class="body"/>
      <stop offset="0.85" class="light"/>
      <stop offset="1" class="shade"/>
    </linearGradient>
    <radialGradient id="silk-{Int(bowl)}" cx="0.42" cy="0.55" r="0.6">
      <stop offset="0.5" stop-color="#7c2430"/>
      <stop offset="1" stop-color="#2a0b12"/>
    </radialGradient>
    <filter id="blur-{Int(bowl)}" x="-30%" y="-80%" width="160%" height="260%">
      <feGaussianBlur stdDeviation="10"/>
    </filter>
    // Smooth noise, lit from one side, looks like the marks of a hammer.
    <filter id="hammered-{Int(bowl)}" color-interpolation-filters="sRGB">
      <feTurbulence type="fractalNoise" baseFrequency="0.085 0.11" seed={Int(bowl)}/>
      <feDiffuseLighting surfaceScale="1.7" diffuseConstant="0.8">
        <feDistantLight azimuth="235" elevation="39"/>
      </feDiffuseLighting>
      <feGaussianBlur stdDeviation="0.6"/>
      <feBlend in2="SourceGraphic" mode="overlay"/>
      <feComposite in2="SourceAlpha" operator="in"/>
    </filter>
  </defs>
}
