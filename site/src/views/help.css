.heading { display: flex; align-items: center; justify-content: space-between }
h3 { margin-top: 16px; color: var(--gold); font-size: 1.2rem }
h3:first-child { margin-top: 0 }
p { margin-block: 4px 8px; color: var(--soft); line-height: 1.45 }

.ranking { margin: 0 0 10px; padding: 0; list-style: none }

li {
  display: flex;
  align-items: center;
  justify-content: space-between;
  gap: 8px;
  margin: 0;
  padding-block: 4px;
  border-bottom: 1px solid var(--line);
}

b { display: block; font: 700 1.05rem / 1.1 var(--font-heading) }
small { color: var(--soft) }
.example { display: grid; grid-template-columns: repeat(5, 30px); gap: 2px }
