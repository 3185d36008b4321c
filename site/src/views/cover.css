.cover {
  container-type: inline-size;
  display: grid;
  grid-template-rows: minmax(0, 1fr) auto auto;
  width: 100%;
  aspect-ratio: 2 / 3;
  overflow: hidden;
  color: #fffaf0;
  text-align: center;
  white-space: normal;
  background: linear-gradient(90deg, #0004, #fff2 4%, transparent 8%) var(--jacket);
  border-radius: 1px 3px 3px 1px;
  box-shadow: 1px 1px 3px #0005;
}

b { align-self: center; padding-inline: 5cqw; font: 700 17cqw/0.98 var(--font-heading) }
i { padding-block: 4cqw; font: 10cqw/1 var(--font-sans); color: #2a231b; background: #fffaf0 }
svg { display: block; width: 100%; height: auto; fill: var(--pattern) }
.pale { color: var(--jacket); background-color: var(--pattern) }
.pale svg { fill: var(--jacket) }

.novel { --jacket: #c2491d; --pattern: #f9c98a }
.crime { --jacket: #1b2a26; --pattern: #4fbf8b }
.romance { --jacket: #ad3563; --pattern: #f8b9c6 }
.history { --jacket: #263f6e; --pattern: #dfb24f }
.nature { --jacket: #456a2f; --pattern: #cfdd8b }
.cookery { --jacket: #7a2620; --pattern: #f0a23a }
.children { --jacket: #15788f; --pattern: #ffd84d }
