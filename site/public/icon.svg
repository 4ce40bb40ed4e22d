<svg xmlns="http://www.w3.org/2000/svg" viewBox="-32 -44 64 64">
  <ellipse cy="-17" rx="7" ry="15" fill="#8440d6" transform="rotate(-84)"/>
  <ellipse cy="-17" rx="7" ry="15" fill="#8440d6" transform="rotate(84)"/>
  <ellipse cy="-20" rx="8" ry="18" fill="#ec2a8f" transform="rotate(-42)"/>
  <ellipse cy="-20" rx="8" ry="18" fill="#ec2a8f" transform="rotate(42)"/>
  <ellipse cy="-21" rx="8" ry="21" fill="#f5ae1b"/>
</svg>
