.prompt {
  display: flex;
  gap: 0.8rem;
  align-items: center;
  justify-content: space-between;
  min-height: 3.4rem;
  padding: 0.3rem 0.5rem 0.3rem 0.9rem;
  border-radius: 10px;
  background: #ffffff12;
  transition: background 0.3s;
}

.urgent { background: #7a2c22 }
p { margin: 0; font-size: 0.95rem; line-height: 1.3 }
strong { margin-right: 0.2em; font: 700 1.2rem var(--font-heading) }
.buttons { display: flex; flex: none; gap: 0.2rem }
