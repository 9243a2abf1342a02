// A pedal-powered aircraft over a runway, for the sign-in screen.

pub view Aircraft() {
  <svg viewBox="0 0 320 130" class="aircraft" role="img" aria-label="A pedal-powered aircraft">
    <rect width="320" height="130" fill="#cfe6f9"/>
    <circle cx="272" cy="112" r="24" fill="#fcd98a"/>
    <rect y="112" width="320" height="18" fill="#34404c"/>
    <path d="M8 121H320" stroke="#fff" stroke-dasharray="18 14"/>
    <g stroke="#1d5f9e" stroke-linecap="round" stroke-linejoin="round" fill="#fff">
      <path d="M70 47L160 24L250 47M70 47L160 86L250 47" fill="none" stroke-width="0.5"/>
      <path d="M160 24V54M138 40H182" stroke-width="1.5"/>
      <path d="M12 34Q160 62 308 34Q160 74 12 34Z" stroke-width="1.5"/>
      <path d="M160 88V96" stroke-width="3"/>
      <ellipse cx="160" cy="73" rx="8" ry="18" stroke-width="1.5"/>
      <circle cx="160" cy="68" r="3" fill="#1d5f9e"/>
      <path d="M145 68L175 36" stroke="#c2410c" stroke-width="2.5"/>
    </g>
  </svg>
}
