// A drawing of each prop. Each is about 40 units across, with its middle at the origin.
import ./props { Prop }

pub view PropIcon(prop: Prop, is_pencilled: Bool = false) {
  <svg class="prop-icon" class.outline={is_pencilled} viewBox="-22 -22 44 44" aria-hidden="true">
    <PropShape prop={prop}/>
  </svg>
}

pub view PropShape(prop: Prop) {
  <g class="prop-shape" fill={prop.color}>
    match prop {
      :ball => {
        <circle r="14"/>
        <path
          class="cream"
          d="M0-9 2.6-3 9-2.8 4.2 1.6 5.6 7.8 0 4.4-5.6 7.8-4.2 1.6-9-2.8-2.6-3Z"
        />
      }
      :club => <g transform="rotate(35)">
        <path d="M-3-21h6q7 11 3 19L2 6v11h-4V6l-4-8q-4-8 3-19Z"/>
        <path class="cream" d="M-7-11H7v5H-7Z"/>
        <circle class="cream" cy="18" r="3.4"/>
      </g>
      :ring => <path
        class="gold"
        fill-rule="evenodd"
        d="M0-17a17 17 0 1 0 .01 0ZM0-9.5a9.5 9.5 0 1 0 .01 0Z"
      />
      :hat => {
        <path d="M-13-15q13-4 26 0L11 10h-22Z"/>
        <path class="red" d="M-11.6 2h23.2L11 9h-22Z"/>
        <path d="M-19 7q19 5 38 0 1 8-19 8t-19-8Z"/>
      }
      :umbrella => {
        <path class="line" d="M0-20v35a4 4 0 0 1-8 0"/>
        <path d="M-19 1a19 17.5 0 0 1 38 0q-6-5-12 0-7-5-14 0-6-5-12 0Z"/>
        <path class="cream" d="M0-16.5Q7-11 7 1 0-4-7 1q0-12 7-17.5Z"/>
      }
      :teapot => {
        <path class="line" d="M11-3c11-5 11 13-1 12"/>
        <path d="M-10 9q-7-2-10-14h4q2 5 6 4Z"/>
        <circle class="cream" cy="-12" r="3"/>
        <path d="M-7-7q7-6 14 0c9 5 8 17 1 21H-8c-7-4-8-16 1-21Z"/>
        <path class="cream" d="M-12.6 1h25.2v5h-25.2Z"/>
      }
      :fish => {
        <path d="M-4-8q5-9 11-4L6-4ZM9 0l10-9q-2 9 0 18Z"/>
        <path d="M-20 0C-12-13 5-12 12 0 5 12-12 13-20 0Z"/>
        <path class="line fine" d="M-6-5q3 5 0 10"/>
        <circle class="cream" cx="-12" cy="-1.5" r="2.4"/>
      }
      :boot => {
        <path d="M-14-15H2v15q16 2 16 12h-32Z"/>
        <path class="cream" d="M-15.5-18h19v6h-19Z"/>
        <path class="ink" d="M-14 12h32v3H-1l-4-1.5V17h-9Z"/>
        <path class="line fine" d="M2-7h-5M2-2h-5"/>
      }
      :cake => {
        <path d="M-15-4h30v17h-30Z"/>
        <path
          class="cream"
          d="M-16-3q0-5 5-5h22q5 0 5 5 0 7-5 4-3-2-5 1t-6-1q-4 5-7 1t-4-1q-5 3-5-4Z"
        />
        <circle class="red" cy="-12" r="4.2"/>
        <path class="cream" d="M-19 13h38l-3 4h-32Z"/>
      }
    }
  </g>
}
