.commentary {
  display: flex;
  align-items: center;
  gap: 10px;
  min-height: var(--commentary-height);
  padding: 3px 14px;
  border-block: 1px solid var(--rule);
  background: var(--paper-shade);
}

.remark { flex: 1; margin: 0; line-height: 1.3 }
.hint-remark { background: #d8e8f8; color: #153f6e; font-weight: 600 }
.trouble-remark { background: #fcdcd4; color: #8f1420; font-weight: 600 }
.triumph-remark { background: #dcedc4; color: #25500f; font-weight: 600 }

@media (max-width: 860px) {
  .commentary { padding-inline: 10px; font-size: 0.82rem }
}
