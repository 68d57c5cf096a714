.text-dialog { --code-min-height: 14rem; --code-max-height: 50dvh; width: min(62rem, 100vw - 1.5rem); max-width: none }
p { margin-block: 0.5rem }
[role="status"] { min-height: 1.5em }
