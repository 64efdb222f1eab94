.portrait {
  display: inline-block;
  flex: none;
  width: var(--portrait, 2.5rem);
  height: var(--portrait, 2.5rem);
  border-radius: 50%;
  overflow: hidden;
  vertical-align: middle;
  background: var(--tint);
}
.portrait[data-guise="seafarer"] { --tint: #3fa9d6 }
.portrait[data-guise="phantom"] { --tint: #26222b }
