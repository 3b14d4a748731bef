.gallery { width: min(900px, 100vw - 16px); max-width: none; padding: 16px }
.exhibit { display: block; width: 100%; max-height: max(240px, 100dvh - 190px) }

.desk { display: flex; flex-wrap: wrap; align-items: end; gap: 10px; margin-top: 12px }
.desk label { flex: 1 1 14rem }
