/* An open household darkens as it's worked on. */
.not_visited { --stage: light-dark(#d9d4cb, #57534b) }
.not_listed { --stage: #f8d98f }
.drawn { --stage: var(--marigold) }
.tried_enough { --stage: #c2620f }
.to_be_checked { --stage: light-dark(#6f9a52, #8fbd70) }
.interviewed { --stage: light-dark(#17708f, #55b4d6) }
.declined { --stage: #a873a5 }
.unreachable { --stage: light-dark(#504b45, #a8a29a) }

.stage-label { display: inline-flex; gap: .45rem; align-items: center; vertical-align: top; white-space: nowrap }
.stage-label::before { content: ""; flex: none; width: .7rem; height: .9rem; border-radius: .35rem .35rem 1px 1px; background: var(--stage) }

.street { display: flex; flex-wrap: wrap; gap: 6px 4px }
.door { width: 18px; height: 27px; border-radius: 9px 9px 2px 2px; background: radial-gradient(circle at 75% 60%, var(--card) 1.2px, transparent 1.8px), var(--stage); print-color-adjust: exact }

/* A door that isn't a home is only an outline, since the totals leave it out. */
.door.not_a_home, .stage-label.not_a_home::before { box-sizing: border-box; border: 1.5px dashed var(--muted-foreground); background: none }
