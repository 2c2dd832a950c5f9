.mixes { display: grid; grid-template-columns: fit-content(7.5rem) 1fr; align-items: center; gap: 0.625rem 0.75rem; margin: 0.875rem 0 0 }
.mixes dt { overflow: hidden; text-overflow: ellipsis; white-space: nowrap; font-weight: 400 }
.mixes dd { margin: 0 }
.mixes .common { margin-top: 0.625rem; color: var(--foreground); font-weight: 600 }
